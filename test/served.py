"""What the scripts share: the limits, the built server, and a translator with one client."""
import http.client
import json
import os
import socket
import subprocess
import time

PORT = int(os.environ["PORT"])

# The limits that README.md gives.
MAX_CLIENTS = 1000
MAX_FOLDERS = 2000
MAX_EXAMPLES = 200
MAX_LANGUAGES = 50
MAX_TRANSLATIONS = 5000
MAX_FILE_BYTES = 256 << 20
QUOTA = 3 << 30

# As many as a folder may have.
LANGUAGES = [first + second for first in "bcdfg" for second in "abcdefghij"]

# An example has this date unless it's given another. A folder whose paths have numbers needs it
# too, since those could be parts of it, and the recipes would then disagree about any other.
DATE = "2026-03-05"


class Server:
    """Runs for the length of a `with` block."""

    def __enter__(self):
        self.start()
        return self

    def __exit__(self, *_):
        self.kill()

    def start(self):
        with open("server.log", "a") as log:
            self.process = subprocess.Popen([os.environ["PROGRAM"]], stdout=log, stderr=log)
        for _ in range(600):
            try:
                socket.create_connection(("127.0.0.1", PORT)).close()
                return
            except ConnectionRefusedError:
                time.sleep(0.1)
        self.kill()
        raise SystemExit("the server didn't start")

    def kill(self):
        self.process.kill()
        self.process.wait()


def call(token, method, url, body=None, status=200, media_type="application/json"):
    headers = {"content-type": media_type}
    if token:
        headers["authorization"] = f"Bearer {token}"
    connection = http.client.HTTPConnection("127.0.0.1", PORT, timeout=120)
    connection.request(method, url, json.dumps(body) if isinstance(body, dict) else body, headers)
    reply = connection.getresponse()
    contents = reply.read()
    connection.close()
    assert reply.status == status, (method, url[:200], reply.status, contents[:200])
    return json.loads(contents) if "json" in reply.getheader("content-type", "") else contents


def sign_up(name):
    form = f"name={name}&password={name}+long+password"
    return call(None, "POST", "/join", form, 200, "application/x-www-form-urlencoded")["token"]


def take_on_acme(translator, status=201):
    return call(translator, "POST", "/clients", {"name": "Acme", "account": "acme"}, status)


class Pair:
    """A translator's token, their client's, and the address of what they share."""

    def __init__(self, translator, client, client_id):
        self.translator, self.client, self.url = translator, client, f"/clients/{client_id}"

    def add_example(self, source, delivery, language, status=201, **fields):
        body = {
            "source": source,
            "delivery": delivery,
            "source_language": "en",
            "target_language": language,
            "date": DATE,
            **fields,
        }
        return self._add(self.translator, "examples", body, status)

    def add_folder(self, languages, status=201, **fields):
        body = {"name": "Job", "source_language": "en", "target_languages": languages, **fields}
        return self._add(self.client, "folders", body, status)

    # Returns the address of what was added, unless it's meant to be refused.
    def _add(self, token, route, body, status):
        reply = call(token, "POST", f"{self.url}/{route}", body, status)
        return f"{self.url}/{route}/{reply['id']}" if status == 201 else None


def new_pair():
    translator, client = sign_up("tara"), sign_up("acme")
    return Pair(translator, client, take_on_acme(translator)["id"])
