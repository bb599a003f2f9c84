"""What flood_of_reads.py and flood_of_writes.py share. As one script they take over a minute."""
import json
import os
import subprocess
import threading
import time
import urllib.error
import urllib.request
from concurrent.futures import ThreadPoolExecutor

TOKEN = "a-token-for-the-busy-server"

# An account may have 16 requests in flight. This keeps those full, while as many again get 429.
AT_ONCE = 32


def call(path, body=None, token=TOKEN, method=None):
    data = json.dumps(body).encode() if body is not None else None
    headers = {"authorization": f"Bearer {token}", "content-type": "application/json"}
    request = urllib.request.Request(os.environ["URL"] + path, data, headers, method=method)
    try:
        reply = urllib.request.urlopen(request, timeout=120)
    except urllib.error.HTTPError as refusal:
        reply = refusal
    return reply.status, reply.read()


def ask(path, body=None, token=TOKEN, method=None):
    status, text = call(path, body, token, method)
    assert status < 300, (path, status, text[:300])
    return json.loads(text)


def wait_until_ready():
    for _ in range(600):
        try:
            return call("/fonts")
        except urllib.error.URLError:
            time.sleep(0.1)
    raise TimeoutError("the server didn't start")


def seconds(work):
    started = time.monotonic()
    work()
    return time.monotonic() - started


def proposal(changes):
    return {"title": "A change", "edits": [{"character": c, "change": e} for c, e in changes]}


def add_font(name, designs):
    font = f"/fonts/{ask('/fonts', {'name': name})['id']}"
    added = proposal((name, {"add": {"width": {"units": 1}, **d}}) for name, d in designs.items())
    ask(f"/proposals/{ask(f'{font}/proposals', added)['id']}/accept", {"revision": 0})
    return font


def costly_designs():
    """Nearly 10,000 characters, each with 32 anchors and 32 outlines that all collide."""
    long = [f"{number:063}" for number in range(32)]
    box = {"left": 0, "bottom": 0, "right": 9, "top": 9}
    designs = {name: {"outline": box} for name in long}
    for outer, inner in zip(long[16:], long):
        designs[outer]["parts"] = [{"character": inner}]
    designs |= {"a": {"typed_as": "a"}, "space": {"typed_as": " "}}
    designs["heap"] = {
        "anchors": {name: {"x": 0, "y": 0} for name in long},
        "parts": [{"character": name} for name in long[16:]],
    }
    return designs | {f"c{number}": {"parts": [{"character": "heap"}]} for number in range(9900)}


def flood(path, body, token, small_font, method=None):
    """A maintainer's requests to another font have to take less time than one costly request."""
    alone = seconds(lambda: ask(path, body, token, method))
    is_over = threading.Event()

    def pester():
        while not is_over.wait(0.05):
            status, text = call(path, body, token, method)
            assert status in (200, 201, 429) or b"too_many_proposals" in text, (path, status, text)

    with ThreadPoolExecutor(AT_ONCE) as pool:
        pests = [pool.submit(pester) for _ in range(AT_ONCE)]
        try:
            waits = []
            for _ in range(9):
                time.sleep(0.2)
                assert call("/healthz")[0] == 200, path
                waits.append(seconds(lambda: ask(f"{small_font}/characters")))
        finally:
            is_over.set()
        for pest in pests:
            pest.result()

    usual = sorted(waits)[len(waits) // 2]
    assert usual < alone / 2, f"{path} takes {alone:.2f} s, and kept others waiting {usual:.2f} s"


def with_server(scene):
    """Starts the server, and gives `scene` a small font, a costly one and a contributor's token."""
    with open("server.log", "w") as log:
        settings = {**os.environ, "ADMIN_TOKEN": TOKEN}
        server = subprocess.Popen([os.environ["PROGRAM"]], env=settings, stderr=log)
    try:
        wait_until_ready()
        small_font, font = add_font("Small", {"A": {}}), add_font("Costly", costly_designs())
        account = ask("/accounts", {"name": "pest", "role": "contributor"})["id"]
        scene(small_font, font, ask(f"/accounts/{account}/token", {})["token"])
    finally:
        server.terminate()
        server.wait()
