"""What the scripts in this folder share: a server, and a font of 10,000 characters.

Each takes minutes. Set PROGRAM, PORT and URL, and DATABASE_URL to an empty database.
"""
import json
import os
import random
import subprocess
import threading
import time
import urllib.error
import urllib.request
from concurrent.futures import ThreadPoolExecutor
from contextlib import contextmanager

TOKEN = "a-token-for-the-largest-font"
CHARACTERS, BATCH = 10_000, 280
DOCUMENTS, CODE_POINTS = 100, 50_000
slowest = {}


def encode(body):
    return json.dumps(body, separators=(",", ":")).encode() if body is not None else None


def send(method, path, data=None, token=TOKEN):
    headers = {"authorization": f"Bearer {token}", "content-type": "application/json"}
    request = urllib.request.Request(os.environ["URL"] + path, data, headers, method=method)
    started = time.monotonic()
    try:
        reply = urllib.request.urlopen(request, timeout=120)
    except urllib.error.HTTPError as refusal:
        reply = refusal
    text = reply.read()
    route = " ".join([method] + [word for word in path.split("/") if word.isalpha()])
    slowest[route] = max(slowest.get(route, 0), time.monotonic() - started)
    return reply.status, json.loads(text) if text else None


def call(method, path, body=None, status=200, token=TOKEN):
    got, reply = send(method, path, encode(body), token)
    assert got == status, (method, path, got, str(reply)[:300])
    return reply


def wait_until_ready():
    for _ in range(600):
        try:
            return call("GET", "/fonts")
        except urllib.error.URLError:
            time.sleep(0.1)
    raise TimeoutError("the server didn't start")


@contextmanager
def server(**settings):
    with open("server.log", "w") as log:
        settings = {**os.environ, "ADMIN_TOKEN": TOKEN, **settings}
        process = subprocess.Popen([os.environ["PROGRAM"]], env=settings, stderr=log)
    try:
        wait_until_ready()
        yield
    finally:
        process.terminate()
        process.wait()
        for route, seconds in slowest.items():
            print(f"{seconds:6.2f} s  {route}")


@contextmanager
def repeating(*steps, pause=0):
    """Repeats each step in a thread of its own, for as long as the block runs."""
    is_over = threading.Event()

    def repeat(step):
        while not is_over.wait(pause):
            step()

    with ThreadPoolExecutor(len(steps)) as pool:
        threads = [pool.submit(repeat, step) for step in steps]
        try:
            yield
        finally:
            is_over.set()
        for thread in threads:
            thread.result()


def add_contributor():
    account = call("POST", "/accounts", {"name": "someone", "role": "contributor"}, 201)
    return call("POST", f"/accounts/{account['id']}/token", {}, 201)["token"]


def name(number):
    return f"{number:063}"


def titled(edits):
    edits = [{"character": name(number), "change": change} for number, change in edits]
    return {"title": "t" * 200, "edits": edits}


def propose(edits, status=201, token=TOKEN):
    return call("POST", "/fonts/1/proposals", titled(edits), status, token)


def amend(proposal, edits, status=200):
    return call("PUT", f"/proposals/{proposal['id']}", titled(edits), status)


def revision():
    return call("GET", "/fonts/1")["revision"]


def accept(proposal, status=200):
    seen = {"revision": revision(), "version": proposal.get("version", 0)}
    reply = call("POST", f"/proposals/{proposal['id']}/accept", seen, status)
    assert revision() == seen["revision"] + (status == 200)
    return reply


def letter(number):
    return {1: " ", 2: "-"}.get(number, chr(0x20000 + number))


def design(number, width):
    """0 to 15 have one outline, 16 to 31 have two, and the rest have 32, which all collide."""
    made = {
        "typed_as": letter(number),
        "width": {"from": name(number - 1)} if number else {"units": width},
        "anchors": {name(anchor): {"x": anchor, "y": anchor} for anchor in range(32)},
    }
    if number < 32:
        made["outline"] = {"left": 0, "bottom": 0, "right": 900, "top": 900}
        made["parts"] = [{"character": name(number - 16)}] if number >= 16 else []
    else:
        place = {"attach": {"anchor": name(0), "to_anchor": name(1)}}
        made["parts"] = [{"character": name(part), "place": place} for part in range(16, 32)]
    return made


def add(numbers, width):
    accept(propose([(number, {"add": design(number, width)}) for number in numbers]))


def redraw(left, number=0):
    return number, {"set_outline": {"left": left, "bottom": 0, "right": 900, "top": 900}}


def add_sealed_font(numbers):
    """Adds font 1, whose sealed documents are drawn at random from these characters."""
    call("POST", "/fonts", {"name": "Large"}, 201)
    for first in range(0, CHARACTERS, BATCH):
        add(range(first, min(first + BATCH, CHARACTERS)), 1_000)

    draw = random.Random(1)
    for _ in range(DOCUMENTS):
        text = "\u00ad".join(letter(number) for number in draw.choices(numbers, k=CODE_POINTS // 2))
        document = {"title": "Old", "measure": 1, "paragraphs": [text]}
        added = call("POST", "/fonts/1/documents", document, 201)
        call("POST", f"/fonts/1/documents/{added['id']}/seal", {"revision": revision()})
