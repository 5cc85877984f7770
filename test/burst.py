#!/usr/bin/env python3
"""Has one account ask for many costly plans at once, on a server with little memory."""
import os
import sys
from concurrent.futures import ThreadPoolExecutor

sys.dont_write_bytecode = True
from served import call, sign_up, start_server

REQUESTS = 40


# The recipes may repeat the stem 400 times, so this one file's plan takes about 60 MB.
def new_costly_folder():
    acme = "/clients/" + call(translator, "POST", "/clients", {"name": "Acme", "account": "acme"}, 201)["id"]
    example = {
        "source": "a",
        "delivery": "a" * 200 + "/" + "a" * 200,
        "source_language": "en",
        "target_language": "de",
        "date": "2026-03-05",
    }
    call(translator, "POST", f"{acme}/examples", example, 201)
    body = {"name": "Job", "source_language": "en", "target_languages": ["de", "fr", "it"]}
    folder = f"{acme}/folders/" + call(client, "POST", f"{acme}/folders", body, 201)["id"]
    call(client, "PUT", f"{folder}/sources/{'b' * 255}", "source", 204)
    return folder


def burst(method, url, status):
    with ThreadPoolExecutor(REQUESTS) as pool:
        list(pool.map(lambda _: call(translator, method, url, status=status), range(REQUESTS)))


os.environ["STET_MEMORY"] = "512M"
server = start_server()
try:
    translator, client = sign_up("tara"), sign_up("acme")
    folder = new_costly_folder()
    burst("PUT", f"{folder}/delivery", 409)
    burst("GET", f"{folder}/plan", 200)
finally:
    server.kill()
    server.wait()
