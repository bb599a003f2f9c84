"""Starts the built program and sends it requests, for the scripts here and in slow/.

`stet test --scripts` sets PROGRAM and PORT, and DATABASE_URL to an empty database. Set them
yourself to run a script by hand.
"""
import json
import os
import subprocess
import threading
import time
import urllib.error
import urllib.request
from concurrent.futures import ThreadPoolExecutor
from contextlib import contextmanager
from typing import NamedTuple

ADMIN_TOKEN = "the-admin-token-for-scripts"
PORT = int(os.environ["PORT"])
slowest = {}


class Reply(NamedTuple):
    """A body is only parsed on request, since that holds up a script's other threads."""

    status: int
    body: bytes

    def json(self):
        return json.loads(self.body) if self.body else None

    def outcome(self):
        """Returns the status, and a refusal's code."""
        return self.status, self.json().get("code") if self.status >= 400 else None


def encode(body):
    return json.dumps(body, separators=(",", ":")).encode()


def send(method, path, body=None, token=ADMIN_TOKEN, port=PORT):
    """Returns the Reply, whatever its status. The body may already be encoded."""
    data = body if body is None or isinstance(body, bytes) else encode(body)
    headers = {"authorization": f"Bearer {token}", "content-type": "application/json"}
    request = urllib.request.Request(f"http://127.0.0.1:{port}{path}", data, headers, method=method)
    started = time.monotonic()
    try:
        response = urllib.request.urlopen(request, timeout=120)
    except urllib.error.HTTPError as refusal:
        response = refusal
    reply = Reply(response.status, response.read())
    words = [word for word in path.partition("?")[0].split("/") if word.isalpha()]
    route = " ".join([method, *words])
    slowest[route] = max(slowest.get(route, 0), time.monotonic() - started)
    return reply


def call(method, path, body=None, status=200, token=ADMIN_TOKEN, port=PORT):
    """Returns the JSON of a reply that has to have this status."""
    reply = send(method, path, body, token, port)
    assert reply.status == status, (method, path, reply.status, reply.body[:300])
    return reply.json()


def add_contributor():
    account = call("POST", "/accounts", {"name": "someone", "role": "contributor"}, 201)
    return call("POST", f"/accounts/{account['id']}/token", {}, 201)["token"]


def start(port, settings):
    settings = {**os.environ, "ADMIN_TOKEN": ADMIN_TOKEN, "PORT": str(port), **settings}
    with open(f"server-{port}.log", "w") as log:
        return subprocess.Popen([os.environ["PROGRAM"]], env=settings, stderr=log)


def wait_until_ready(port):
    for _ in range(600):
        try:
            return call("GET", "/fonts", port=port)
        except urllib.error.URLError:
            time.sleep(0.1)
    raise TimeoutError("the server didn't start")


@contextmanager
def serving(ports=(PORT,), **settings):
    """Runs a server on each port during the block, and then prints each route's slowest time."""
    servers = [start(port, settings) for port in ports]
    try:
        for port in ports:
            wait_until_ready(port)
        yield
    finally:
        for server in servers:
            server.terminate()
            server.wait()
        for route, seconds in slowest.items():
            print(f"{seconds:6.2f} s  {route}")


@contextmanager
def repeating(*steps, pause=0):
    """Repeats each step in a thread of its own, for as long as the block runs."""
    is_over = threading.Event()

    def repeat(step):
        while not is_over.wait(pause):
            step()

    with ThreadPoolExecutor(len(steps)) as pool:
        threads = [pool.submit(repeat, step) for step in steps]
        try:
            yield
        finally:
            is_over.set()
        for thread in threads:
            thread.result()
