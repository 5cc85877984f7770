#!/usr/bin/env python3
"""Fills a translator's quota, and sends translations of an old text at its edge."""
import hashlib
import sys

sys.dont_write_bytecode = True
from served import call, sign_up, start_server

QUOTA = 3 << 30
MAX_FILE_BYTES = 256 << 20
OLD, NEW = b"Pay in 30 days", b"Pay in 14 days"


def translate(name, original, size, status):
    url = f"{folder}/translations/de/{name}?source_sha256={hashlib.sha256(original).hexdigest()}"
    return call(translator, "PUT", url, bytes(size), status, "application/octet-stream")


server = start_server()
try:
    translator, client = sign_up("tara"), sign_up("acme")
    acme = "/clients/" + call(translator, "POST", "/clients", {"name": "Acme", "account": "acme"}, 201)["id"]
    body = {"name": "Job", "source_language": "en", "target_languages": ["de"]}
    folder = f"{acme}/folders/" + call(client, "POST", f"{acme}/folders", body, 201)["id"]
    fillers = range(QUOTA // MAX_FILE_BYTES)
    for name in [*fillers, "Terms.txt"]:
        call(client, "PUT", f"{folder}/sources/{name}", NEW, 204, "text/plain")

    # This leaves room for 100 bytes.
    for name in fillers:
        translate(name, NEW, MAX_FILE_BYTES - (100 if name == 0 else 0), 204)

    # The second round replaces the translation that the first one saved.
    for _ in range(2):
        over_quota = translate("Terms.txt", NEW, 101, 403)
        assert translate("Terms.txt", OLD, 101, 403) == over_quota
        assert translate("Terms.txt", OLD, 100, 409)["error"] == "source_changed"
        translate("Terms.txt", NEW, 100, 204)
finally:
    server.kill()
    server.wait()
