#!/usr/bin/env python3
"""Races a freeze against a change of width, in two copies of the built program on one database."""
import json
import os
import subprocess
import time
import urllib.error
import urllib.request
from concurrent.futures import ThreadPoolExecutor

TOKEN = "a-token-for-the-two-servers"
PORTS = [int(os.environ["PORT"]), int(os.environ["PORT"]) + 1]


def call(server, path, body=None):
    data = json.dumps(body).encode() if body is not None else None
    headers = {"authorization": f"Bearer {TOKEN}", "content-type": "application/json"}
    request = urllib.request.Request(f"http://127.0.0.1:{PORTS[server]}{path}", data, headers)
    try:
        return json.load(urllib.request.urlopen(request, timeout=60))
    except urllib.error.HTTPError as refusal:
        assert refusal.status == 409, (path, refusal.status, refusal.read())
        return json.load(refusal)


def wait_until_ready(server):
    for _ in range(600):
        try:
            return call(server, "/fonts")
        except urllib.error.URLError:
            time.sleep(0.1)
    raise TimeoutError("the server didn't start")


def propose(font, changes):
    edits = [{"character": name, "change": change} for name, change in changes.items()]
    return f"/proposals/{call(0, f'{font}/proposals', {'title': 'Widths', 'edits': edits})['id']}"


def race(number, pool):
    font = f"/fonts/{call(0, '/fonts', {'name': str(number)})['id']}"
    first = propose(font, {
        "A": {"add": {"width": {"units": 600}}},
        "Aring": {"add": {"width": {"from": "A"}}},
        "Aringacute": {"add": {"width": {"from": "Aring"}}},
    })
    seen = call(1, f"{first}/accept", {"revision": 0})
    wider = propose(font, {"A": {"set_width": {"units": 610}}})
    assert call(1, f"{wider}/review")["changed"] == ["A", "Aring", "Aringacute"]

    accepting = pool.submit(call, 0, f"{wider}/accept", seen)
    freezing = pool.submit(call, 1, f"{font}/freeze", {**seen, "characters": ["Aringacute"]})
    codes = (accepting.result().get("code"), freezing.result().get("code"))
    saved = call(0, f"{font}/characters/Aringacute")
    outcome = (codes, saved["is_frozen"], saved["shape"]["width"])
    change_won = ((None, "stale_revision"), False, 610)
    freeze_won = (("stale_revision", None), True, 600)
    assert outcome in [change_won, freeze_won], outcome


servers = [
    subprocess.Popen(
        [os.environ["PROGRAM"]], env={**os.environ, "ADMIN_TOKEN": TOKEN, "PORT": str(port)}
    )
    for port in PORTS
]
try:
    wait_until_ready(0)
    wait_until_ready(1)
    with ThreadPoolExecutor(2) as pool:
        for number in range(40):
            race(number, pool)
finally:
    for server in servers:
        server.terminate()
        server.wait()
