#!/usr/bin/env python3
"""Has one account ask for many costly plans at once, on a server with little memory."""
import os
import sys
from concurrent.futures import ThreadPoolExecutor

sys.dont_write_bytecode = True
from served import Server, call, new_pair

REQUESTS = 40


# The recipes may repeat the stem 400 times, so this one file's plan takes about 60 MB.
def new_costly_folder():
    pair.add_example("a", "a" * 200 + "/" + "a" * 200, "de")
    folder = pair.add_folder(["de", "fr", "it"])
    call(pair.client, "PUT", f"{folder}/sources/{'b' * 255}", "source", 204)
    return folder


def burst(method, url, status):
    with ThreadPoolExecutor(REQUESTS) as pool:
        list(pool.map(lambda _: call(pair.translator, method, url, status=status), range(REQUESTS)))


os.environ["STET_MEMORY"] = "512M"
with Server():
    pair = new_pair()
    folder = new_costly_folder()
    burst("PUT", f"{folder}/delivery", 409)
    burst("GET", f"{folder}/plan", 200)
