"""How the scripts here run the built server, and call it."""
import http.client
import json
import os
import subprocess
import time
import uuid
from contextlib import contextmanager

PORT = int(os.environ["PORT"])
PASSWORD = "a-long-password"
LARGEST_REPLY = 4_000_000  # Every open screen fetches its replies again after each change.
slowest = {}


@contextmanager
def running_server(data="data"):
    settings = {"ADMIN_EMAIL": "admin@example.com", "ADMIN_PASSWORD": PASSWORD, "SMTP": "log", "DATA": data}
    with open("server.log", "w") as log:
        server = subprocess.Popen([os.environ["PROGRAM"]], env=os.environ | settings, stdout=log, stderr=log)
    try:
        yield server
    finally:
        server.terminate()
        server.wait()


def post(cookie, name, arguments):
    connection = http.client.HTTPConnection("127.0.0.1", PORT, timeout=60)
    headers = {
        "content-type": "application/json",
        "origin": f"http://127.0.0.1:{PORT}",
        "idempotency-key": str(uuid.uuid4()),
        "cookie": cookie,
    }
    began = time.monotonic()
    connection.request("POST", f"/_calls/{name}", json.dumps(arguments), headers)
    reply = connection.getresponse()
    body = reply.read()
    connection.close()
    slowest[name] = max(slowest.get(name, 0), time.monotonic() - began)
    assert reply.status < 300, (name, reply.status, body[:300])
    assert len(body) < LARGEST_REPLY, f"{name} sent {len(body)} bytes"
    return reply, body


def call(cookie, name, /, **arguments):
    return json.loads(post(cookie, name, arguments)[1] or "null")


def wait_for(find):
    for _ in range(300):
        if found := find():
            return found
        time.sleep(0.1)
    raise TimeoutError(open("server.log").read()[-2000:])


def is_up():
    try:
        http.client.HTTPConnection("127.0.0.1", PORT).connect()
        return True
    except OSError:
        return False


def sign_in(name):
    reply, _ = post("", "account/sign_in", {"email": f"{name}@example.com", "password": PASSWORD})
    return "; ".join(cookie.split(";")[0] for cookie in reply.headers.get_all("set-cookie"))
