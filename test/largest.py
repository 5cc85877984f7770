#!/usr/bin/env python3
"""Takes the largest folders and the largest file through the built server, across a restart."""
import hashlib
import os
import sys
from concurrent.futures import ThreadPoolExecutor
from urllib.parse import quote

sys.dont_write_bytecode = True
from served import call, sign_up, start_server

MAX_CLIENTS = 1000
MAX_FOLDERS = 2000
MAX_EXAMPLES = 200
LANGUAGES = [first + second for first in "bcdfg" for second in "abcdefghij"]
MAX_TRANSLATIONS = 5000
MAX_FILE_BYTES = 256 << 20

# The paths' numbers could be parts of this date, so the recipes would disagree about any other.
DATE = "2026-03-05"

# Every folder and example carries the most details. most_details.py has recipes that copy them.
DETAILS = {letter * 20: letter * 100 for letter in "abcdefgh"}


def new_folder(languages):
    body = {"name": "Job", "source_language": "en", "target_languages": languages, "date": DATE, "details": DETAILS}
    return f"{acme}/folders/" + call(client, "POST", f"{acme}/folders", body, 201)["id"]


def upload(token, url, contents, status=204):
    call(token, "PUT", quote(url), contents, status, "application/octet-stream")


def source(number):
    # This letter is among the slowest to compare without regard to case.
    folders = "".join(f"{number:04}-{depth:02}{'ΐ' * 12}/" for depth in range(31))
    return f"{folders}File {number:04} {'y' * 14}.docx"


def delivery(number, language):
    return source(number).replace(".docx", f"_{language}.docx")


def add_example(number, status):
    language = LANGUAGES[number % len(LANGUAGES)]
    example = {
        "source": source(number),
        "delivery": delivery(number, language),
        "source_language": "en",
        "target_language": language,
        "date": DATE,
        "details": DETAILS,
    }
    call(translator, "POST", f"{acme}/examples", example, status)


def translate(folder, number, languages):
    upload(client, f"{folder}/sources/{source(number)}", "source")
    for language in languages:
        upload(translator, f"{folder}/translations/{language}/{source(number)}", f"{number} {language}")


def add_most_examples():
    assert len(delivery(0, "ba").encode()) == 1024
    for number in range(MAX_EXAMPLES):
        add_example(number, 201)
    add_example(MAX_EXAMPLES, 409)


def deliver_largest_folder(languages, first_number):
    folder = new_folder(languages)
    numbers = range(first_number, first_number + MAX_TRANSLATIONS // len(languages))
    with ThreadPoolExecutor(8) as pool:
        list(pool.map(lambda number: translate(folder, number, languages), numbers))
    upload(client, f"{folder}/sources/one-too-many", "source", 409)

    assert call(translator, "GET", f"{folder}/plan")["ready"]
    call(translator, "PUT", f"{folder}/delivery", status=204)
    return folder, {
        delivery(number, language): f"{number} {language}".encode()
        for number in numbers
        for language in languages
    }


def deliver_largest_file():
    folder = new_folder(["de"])
    contents = os.urandom(MAX_FILE_BYTES)
    upload(client, f"{folder}/sources/film.mp4", contents)
    for original, status in [(b"an earlier cut", 409), (contents, 204)]:
        url = f"{folder}/translations/de/film.mp4?source_sha256={hashlib.sha256(original).hexdigest()}"
        call(translator, "PUT", url, contents, status, "application/octet-stream")
    call(translator, "PUT", f"{folder}/paths/de/film.mp4", {"path": "Film.mp4"}, 204)
    call(translator, "PUT", f"{folder}/delivery", status=204)
    return folder, {"Film.mp4": contents}


def add_most_clients_and_folders():
    busy = sign_up("busy")
    new_client = {"name": "Acme", "account": "acme"}
    ids = [call(busy, "POST", "/clients", new_client, 201)["id"] for _ in range(MAX_CLIENTS)]
    call(busy, "POST", "/clients", new_client, 409)

    listed, page = [], {"next": ""}
    while "next" in page:
        page = call(busy, "GET", f"/clients?from={page['next']}")
        listed += [row["id"] for row in page["clients"]]
    assert sorted(listed) == sorted(ids)

    folders = f"/clients/{ids[0]}/folders"
    body = {"name": "Job", "source_language": "en", "target_languages": LANGUAGES, "details": DETAILS}
    for _ in range(MAX_FOLDERS):
        call(client, "POST", folders, body, 201)
    call(client, "POST", folders, body, 409)
    assert len(call(client, "GET", folders)["folders"]) == MAX_FOLDERS


def collect_and_delete(folder, expected):
    files = call(client, "GET", f"{folder}/delivery")["files"]
    assert [file["path"] for file in files] == sorted(expected)
    with ThreadPoolExecutor(8) as pool:
        downloads = pool.map(lambda file: call(client, "GET", file["url"]), files)
        for file, contents in zip(files, downloads):
            assert contents == expected[file["path"]], file["path"]
            assert hashlib.sha256(contents).hexdigest() == file["sha256"]
    call(translator, "DELETE", folder, status=204)


server = start_server()
try:
    translator, client = sign_up("tara"), sign_up("acme")
    acme = "/clients/" + call(translator, "POST", "/clients", {"name": "Acme", "account": "acme"}, 201)["id"]
    add_most_clients_and_folders()
    add_most_examples()

    # One folder has the most languages, and the other has the most sources.
    with ThreadPoolExecutor(3) as pool:
        deliveries = [
            pool.submit(deliver_largest_folder, LANGUAGES, 300),
            pool.submit(deliver_largest_folder, LANGUAGES[:1], 1000),
            pool.submit(deliver_largest_file),
        ]

    server.kill()
    server.wait()
    server = start_server()
    for delivered in deliveries:
        collect_and_delete(*delivered.result())
finally:
    server.kill()
    server.wait()
