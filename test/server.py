"""Starts the built server for a script, and calls it over one connection for each thread."""
import contextlib
import http.client
import json
import os
import signal
import subprocess
import threading

local = threading.local()


def token_of(name):
    return f"{name}-0123456789abcdef"


@contextlib.contextmanager
def running(stop=signal.SIGKILL, **settings):
    """Acme and Bolt are its suppliers, and Dana is its designer. `stop` is what ends it."""
    env = os.environ | settings | {
        "SUPPLIER_TOKENS": f"acme:{token_of('acme')},bolt:{token_of('bolt')}",
        "DESIGNER_TOKENS": f"dana:{token_of('dana')}",
    }
    with open("server.log", "a") as log:
        server = subprocess.Popen(
            [os.environ["PROGRAM"]], env=env, stdout=subprocess.PIPE, stderr=log
        )
    try:
        assert server.stdout.readline(), "the server didn't start"
        yield
    finally:
        server.send_signal(stop)
        server.wait()
        vars(local).clear()  # The next server needs a new connection.


def send(caller, method, path, body=None, headers={}):
    """Returns the reply's status and its body."""
    if not hasattr(local, "connection"):
        local.connection = http.client.HTTPConnection("127.0.0.1", os.environ["PORT"], timeout=60)
    sent = {"authorization": f"Bearer {token_of(caller)}", "content-type": "application/json"}
    local.connection.request(method, path, body and body.encode(), sent | headers)
    response = local.connection.getresponse()
    return response.status, response.read()


def call(caller, method, path, body=None, headers={}):
    """Returns the reply's JSON, and fails unless the request succeeded."""
    status, text = send(caller, method, path, body, headers)
    assert status in (200, 201), (caller, method, path, status, text[:200])
    return json.loads(text)
