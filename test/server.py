"""Starts the built server for a script, and calls it over one connection for each thread.

Every script runs in an empty folder, with the server in PROGRAM and a free port in PORT.
"""
import contextlib
import http.client
import json
import os
import signal
import subprocess
import threading
import time
from concurrent.futures import ThreadPoolExecutor

LONGEST_SUPPLIER = "s" * 64
local = threading.local()


def token_of(name):
    return f"{name}-0123456789abcdef"


def environment(**settings):
    """Acme, Bolt and LONGEST_SUPPLIER are suppliers and Dana is a designer, unless `settings` differ."""
    def tokens(*names):
        return ",".join(f"{name}:{token_of(name)}" for name in names)

    return os.environ | {
        "SUPPLIER_TOKENS": tokens("acme", "bolt", LONGEST_SUPPLIER),
        "DESIGNER_TOKENS": tokens("dana"),
    } | settings


@contextlib.contextmanager
def running(stop=signal.SIGKILL, **settings):
    """Runs the server for the length of a block, and then sends it `stop`. Gives its process."""
    with open("server.log", "a") as log:
        server = subprocess.Popen(
            [os.environ["PROGRAM"]], env=environment(**settings), stdout=subprocess.PIPE, stderr=log
        )
    try:
        assert server.stdout.readline(), "the server didn't start"
        yield server
    finally:
        server.send_signal(stop)
        server.wait()
        vars(local).clear()  # The next server needs a new connection.


def send(caller, method, path, body=None, headers={}):
    """Returns the reply's status and its body."""
    if not hasattr(local, "connection"):
        local.connection = http.client.HTTPConnection("127.0.0.1", os.environ["PORT"], timeout=60)
    sent = {"authorization": f"Bearer {token_of(caller)}", "content-type": "application/json"}
    local.connection.request(method, path, body and body.encode(), sent | headers)
    response = local.connection.getresponse()
    return response.status, response.read()


def json_of(request, reply):
    status, text = reply
    assert status in (200, 201), (*request[:3], status, text[:200])
    return json.loads(text)


def call(*request):
    """Takes what `send` does. Returns the reply's JSON, and fails unless the request succeeded."""
    return json_of(request, send(*request))


def timed_call(what, *request):
    began = time.monotonic()
    reply = call(*request)
    print(f"{what}: {time.monotonic() - began:.2f} s")
    return reply


class Full(Exception):
    """The server has refused a request for lack of memory."""


def send_unless_full(*request):
    reply = send(*request)
    if reply[0] in (503, 507):
        raise Full
    return reply


def call_unless_full(*request):
    return json_of(request, send_unless_full(*request))


def in_parallel(work, items, threads=8):
    with ThreadPoolExecutor(threads) as pool:
        return list(pool.map(work, items))
