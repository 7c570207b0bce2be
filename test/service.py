"""Starts the built program and calls it, for the scripts here and in slow/."""
import contextlib
import http.client
import json
import os
import secrets
import subprocess
import time

ADMIN_TOKEN = secrets.token_hex(16)
PORT = int(os.environ.get("PORT", 8080))


def call(token, method, path, body=None, port=PORT):
    """Returns the status and the JSON of the reply."""
    with contextlib.closing(http.client.HTTPConnection("127.0.0.1", port, timeout=60)) as link:
        headers = {"Authorization": f"Bearer {token}", "Content-Type": "application/json"}
        link.request(method, path, None if body is None else json.dumps(body), headers)
        reply = link.getresponse()
        return reply.status, json.loads(reply.read() or "null")


def must(token, method, path, body=None):
    status, reply = call(token, method, path, body)
    assert status < 300, (method, path, status, reply)
    return reply


def is_up(port):
    try:
        return call("", "GET", "/studies", port=port)[0] == 401
    except OSError:
        return False


@contextlib.contextmanager
def running(port=PORT, **changed_settings):
    """Runs a copy of the program, and kills it at the end."""
    settings = {**os.environ, "PORT": str(port), "ADMIN_TOKEN": ADMIN_TOKEN, **changed_settings}
    server = subprocess.Popen([os.environ["PROGRAM"]], env=settings)
    try:
        deadline = time.monotonic() + 60
        while not is_up(port):
            assert server.poll() is None and time.monotonic() < deadline, "it didn't start"
            time.sleep(0.05)
        yield server
    finally:
        server.kill()
        server.wait()


def new_study(questions, **limits):
    """Returns a new researcher's token, and the path of their study."""
    account = must(ADMIN_TOKEN, "POST", "/accounts", {"name": "rita"})["id"]
    token = must(ADMIN_TOKEN, "POST", f"/accounts/{account}/token")["token"]
    study = must(token, "POST", "/studies", {"name": "Trucks", "limits": limits, "questions": questions})
    return token, f"/studies/{study['id']}"
