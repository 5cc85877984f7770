"""How the scripts start the built server and call it."""
import http.client
import json
import os
import socket
import subprocess
import time

PORT = int(os.environ["PORT"])


def start_server():
    with open("server.log", "a") as log:
        server = subprocess.Popen([os.environ["PROGRAM"]], stdout=log, stderr=log)
    for _ in range(600):
        try:
            socket.create_connection(("127.0.0.1", PORT)).close()
            return server
        except ConnectionRefusedError:
            time.sleep(0.1)
    server.kill()
    raise SystemExit("the server didn't start")


def call(token, method, url, body=None, status=200, media_type="application/json"):
    headers = {"content-type": media_type}
    if token:
        headers["authorization"] = f"Bearer {token}"
    connection = http.client.HTTPConnection("127.0.0.1", PORT, timeout=120)
    connection.request(method, url, json.dumps(body) if isinstance(body, dict) else body, headers)
    reply = connection.getresponse()
    contents = reply.read()
    connection.close()
    assert reply.status == status, (method, url[:200], reply.status, contents[:200])
    return json.loads(contents) if "json" in reply.getheader("content-type", "") else contents


def sign_up(name):
    form = f"name={name}&password={name}+long+password"
    return call(None, "POST", "/join", form, 200, "application/x-www-form-urlencoded")["token"]
