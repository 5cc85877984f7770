#!/usr/bin/env python3
"""Plans and delivers the largest folder, with the longest paths, which are nearly all spaces."""
import sys
from concurrent.futures import ThreadPoolExecutor
from urllib.parse import quote

sys.dont_write_bytecode = True
from served import DATE, LANGUAGES, MAX_EXAMPLES, MAX_TRANSLATIONS, Server, call, new_pair


# The spaces move from one source to the next, or their marks could be fixed text.
def source(number):
    folders = "".join(f"{depth:02}{' ' * (number % 25)}{number:04}".ljust(30) + "x/" for depth in range(31))
    return f"{folders}File{' ' * 16}{number:04}.docx"


def delivery(number, language, mark):
    return source(number).replace(".docx", f"_{language}.docx").replace(" ", mark)


# A plan is in the order of its sources.
NUMBERS = sorted(range(300, 300 + MAX_TRANSLATIONS // len(LANGUAGES)), key=source)


def set_spaces(spaces):
    call(pair.translator, "PUT", f"{pair.url}/spaces", {"spaces": spaces}, 204)
    assert call(pair.translator, "GET", f"{pair.url}/spaces") == {"spaces": spaces}


def add_most_examples():
    assert len(delivery(0, "ba", "-")) == 1024
    for number in range(MAX_EXAMPLES):
        language = LANGUAGES[number % len(LANGUAGES)]
        pair.add_example(source(number), delivery(number, language, "-"), language)


# The first language's path is chosen by hand, and is the one that the recipes would give.
def translate(number):
    name = quote(source(number))
    call(pair.client, "PUT", f"{folder}/sources/{name}", "source", 204)
    for language in LANGUAGES:
        call(pair.translator, "PUT", f"{folder}/translations/{language}/{name}", "translation", 204)
    chosen = {"path": delivery(number, LANGUAGES[0], " ")}
    call(pair.translator, "PUT", f"{folder}/paths/{LANGUAGES[0]}/{name}", chosen, 204)


def paths_in(route):
    return [file["path"] for file in call(pair.translator, "GET", f"{folder}/{route}")["files"] if "path" in file]


with Server():
    pair = new_pair()
    set_spaces("hyphen")
    add_most_examples()
    folder = pair.add_folder(LANGUAGES, date=DATE)
    with ThreadPoolExecutor(8) as pool:
        list(pool.map(translate, NUMBERS))

    # No recipe fits these examples with underscores, so only the chosen paths are left.
    set_spaces("underscore")
    assert paths_in("plan") == [delivery(number, LANGUAGES[0], "_") for number in NUMBERS]

    set_spaces("hyphen")
    wanted = [delivery(number, language, "-") for number in NUMBERS for language in LANGUAGES]
    assert paths_in("plan") == wanted
    call(pair.translator, "PUT", f"{folder}/delivery", status=204)
    set_spaces("keep")
    assert paths_in("delivery") == sorted(wanted)
