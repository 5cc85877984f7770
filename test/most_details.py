#!/usr/bin/env python3
"""Plans the largest folder with a recipe that copies the most details and the longest names."""
import sys

sys.dont_write_bytecode = True
from served import MAX_EXAMPLES, MAX_LANGUAGES, MAX_TRANSLATIONS, Server, call, new_pair

KEYS = [letter * 20 for letter in "abcdefgh"]
TAGS = [first + second for first in "bcdefghijk" for second in "abcdefghijklmnopqrst"]


# Each takes 100 bytes, and this letter is among the slowest to put in another case.
def longest_value(label):
    return f"{label:_<10}{'ΐ' * 45}"


# No other piece spells these numbers, so a recipe has to copy the names.
NAMES = {tag: longest_value(f"Name {5000 + 7 * at}") for at, tag in enumerate(TAGS)}


def details(job):
    return {key: longest_value(f"Job {job:03}{key[0]}") for key in KEYS}


def delivery(job, language, source):
    return "/".join([*details(job).values(), NAMES["en"], NAMES[language], source])


def add_most_examples():
    for job in range(MAX_EXAMPLES):
        source = f"File {job}.docx" if job % 2 else f"Part{job}.md"
        date = f"{1900 + job}-{1 + job % 12:02}-{1 + job % 28:02}"
        language = TAGS[job]
        last = pair.add_example(source, delivery(job, language, source), language, date=date, details=details(job))
    return last


def plan_largest_folder():
    languages = TAGS[:MAX_LANGUAGES]
    folder = pair.add_folder(languages, details=details(999))
    sources = [f"Menu{number:02}.txt" for number in range(MAX_TRANSLATIONS // len(languages))]
    for source in sources:
        call(pair.client, "PUT", f"{folder}/sources/{source}", "Soup", 204)

    planned = [file["path"] for file in call(pair.translator, "GET", f"{folder}/plan")["files"]]
    assert planned == [delivery(999, language, source) for source in sources for language in languages]


with Server():
    pair = new_pair()
    call(pair.translator, "PUT", f"{pair.url}/languages", {"names": NAMES}, 204)
    last = add_most_examples()

    # Each of these is checked against all of the examples.
    call(pair.translator, "PUT", f"{pair.url}/languages", {"names": NAMES}, 204)
    call(pair.translator, "PUT", f"{pair.url}/languages", {"names": {**NAMES, TAGS[-1]: "Other"}}, 409)
    call(pair.translator, "PATCH", last, {"details": details(MAX_EXAMPLES - 1)})
    call(pair.translator, "PATCH", last, {"details": details(0)}, 409)
    assert call(pair.translator, "GET", f"{pair.url}/languages") == {"names": NAMES}
    plan_largest_folder()
