#!/usr/bin/env python3
"""Fills a translator's quota, and sends translations of an old text at its edge."""
import hashlib
import sys

sys.dont_write_bytecode = True
from served import MAX_FILE_BYTES, QUOTA, Server, call, new_pair

OLD, NEW = b"Pay in 30 days", b"Pay in 14 days"


def translate(name, original, size, status):
    url = f"{folder}/translations/de/{name}?source_sha256={hashlib.sha256(original).hexdigest()}"
    return call(pair.translator, "PUT", url, bytes(size), status, "application/octet-stream")


with Server():
    pair = new_pair()
    folder = pair.add_folder(["de"])
    fillers = range(QUOTA // MAX_FILE_BYTES)
    for name in [*fillers, "Terms.txt"]:
        call(pair.client, "PUT", f"{folder}/sources/{name}", NEW, 204, "text/plain")

    # This leaves room for 100 bytes.
    for name in fillers:
        translate(name, NEW, MAX_FILE_BYTES - (100 if name == 0 else 0), 204)

    # The second round replaces the translation that the first one saved.
    for _ in range(2):
        over_quota = translate("Terms.txt", NEW, 101, 403)
        assert translate("Terms.txt", OLD, 101, 403) == over_quota
        assert translate("Terms.txt", OLD, 100, 409)["error"] == "source_changed"
        translate("Terms.txt", NEW, 100, 204)
