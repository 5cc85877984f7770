#!/usr/bin/env python3
"""Takes the largest folders and the largest file through the built server, across a restart."""
import hashlib
import os
import sys
from concurrent.futures import ThreadPoolExecutor
from urllib.parse import quote

sys.dont_write_bytecode = True
from served import (
    DATE, LANGUAGES, MAX_CLIENTS, MAX_EXAMPLES, MAX_FILE_BYTES, MAX_FOLDERS, MAX_TRANSLATIONS,
    Pair, Server, call, new_pair, sign_up, take_on_acme,
)

# Every folder and example carries the most details. most_details.py has recipes that copy them.
DETAILS = {letter * 20: letter * 100 for letter in "abcdefgh"}


def upload(token, url, contents, status=204):
    call(token, "PUT", quote(url), contents, status, "application/octet-stream")


def source(number):
    # This letter is among the slowest to compare without regard to case.
    folders = "".join(f"{number:04}-{depth:02}{'ΐ' * 12}/" for depth in range(31))
    return f"{folders}File {number:04} {'y' * 14}.docx"


def delivery(number, language):
    return source(number).replace(".docx", f"_{language}.docx")


def add_example(number, status):
    language = LANGUAGES[number % len(LANGUAGES)]
    pair.add_example(source(number), delivery(number, language), language, status, details=DETAILS)


def translate(folder, number, languages):
    upload(pair.client, f"{folder}/sources/{source(number)}", "source")
    for language in languages:
        upload(pair.translator, f"{folder}/translations/{language}/{source(number)}", f"{number} {language}")


def add_most_examples():
    assert len(delivery(0, "ba").encode()) == 1024
    for number in range(MAX_EXAMPLES):
        add_example(number, 201)
    add_example(MAX_EXAMPLES, 409)


def deliver_largest_folder(languages, first_number):
    folder = pair.add_folder(languages, date=DATE, details=DETAILS)
    numbers = range(first_number, first_number + MAX_TRANSLATIONS // len(languages))
    with ThreadPoolExecutor(8) as pool:
        list(pool.map(lambda number: translate(folder, number, languages), numbers))
    upload(pair.client, f"{folder}/sources/one-too-many", "source", 409)

    assert call(pair.translator, "GET", f"{folder}/plan")["ready"]
    call(pair.translator, "PUT", f"{folder}/delivery", status=204)
    return folder, {
        delivery(number, language): f"{number} {language}".encode()
        for number in numbers
        for language in languages
    }


def deliver_largest_file():
    folder = pair.add_folder(["de"], date=DATE, details=DETAILS)
    contents = os.urandom(MAX_FILE_BYTES)
    upload(pair.client, f"{folder}/sources/film.mp4", contents)
    for original, status in [(b"an earlier cut", 409), (contents, 204)]:
        url = f"{folder}/translations/de/film.mp4?source_sha256={hashlib.sha256(original).hexdigest()}"
        call(pair.translator, "PUT", url, contents, status, "application/octet-stream")
    call(pair.translator, "PUT", f"{folder}/paths/de/film.mp4", {"path": "Film.mp4"}, 204)
    call(pair.translator, "PUT", f"{folder}/delivery", status=204)
    return folder, {"Film.mp4": contents}


def add_most_clients_and_folders():
    busy = sign_up("busy")
    ids = [take_on_acme(busy)["id"] for _ in range(MAX_CLIENTS)]
    take_on_acme(busy, 409)

    listed, page = [], {"next": ""}
    while "next" in page:
        page = call(busy, "GET", f"/clients?from={page['next']}")
        listed += [row["id"] for row in page["clients"]]
    assert sorted(listed) == sorted(ids)

    first = Pair(busy, pair.client, ids[0])
    for _ in range(MAX_FOLDERS):
        first.add_folder(LANGUAGES, details=DETAILS)
    first.add_folder(LANGUAGES, 409, details=DETAILS)
    assert len(call(first.client, "GET", f"{first.url}/folders")["folders"]) == MAX_FOLDERS


def collect_and_delete(folder, expected):
    files = call(pair.client, "GET", f"{folder}/delivery")["files"]
    assert [file["path"] for file in files] == sorted(expected)
    with ThreadPoolExecutor(8) as pool:
        downloads = pool.map(lambda file: call(pair.client, "GET", file["url"]), files)
        for file, contents in zip(files, downloads):
            assert contents == expected[file["path"]], file["path"]
            assert hashlib.sha256(contents).hexdigest() == file["sha256"]
    call(pair.translator, "DELETE", folder, status=204)


with Server() as server:
    pair = new_pair()
    add_most_clients_and_folders()
    add_most_examples()

    # One folder has the most languages, and the other has the most sources.
    with ThreadPoolExecutor(3) as pool:
        deliveries = [
            pool.submit(deliver_largest_folder, LANGUAGES, 300),
            pool.submit(deliver_largest_folder, LANGUAGES[:1], 1000),
            pool.submit(deliver_largest_file),
        ]

    server.kill()
    server.start()
    for delivered in deliveries:
        collect_and_delete(*delivered.result())
