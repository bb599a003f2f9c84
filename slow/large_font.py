"""What the scripts in this folder share: a font of 10,000 characters.

Each takes minutes, and is run by hand, as test/client.py says. Import this before `client`, since
it puts that on the path.
"""
import random
import sys
from pathlib import Path

sys.path.append(str(Path(__file__).resolve().parent.parent / "test"))

from client import ADMIN_TOKEN, call

CHARACTERS, BATCH = 10_000, 280
DOCUMENTS, CODE_POINTS = 100, 50_000


def name(number):
    return f"{number:063}"


def titled(edits):
    edits = [{"character": name(number), "change": change} for number, change in edits]
    return {"title": "t" * 200, "edits": edits}


def propose(edits, status=201, token=ADMIN_TOKEN):
    return call("POST", "/fonts/1/proposals", titled(edits), status, token)


def amend(proposal, edits, status=200):
    return call("PUT", f"/proposals/{proposal['id']}", titled(edits), status)


def revision():
    return call("GET", "/fonts/1")["revision"]


def accept(proposal, status=200):
    seen = {"revision": revision(), "version": proposal.get("version", 0)}
    reply = call("POST", f"/proposals/{proposal['id']}/accept", seen, status)
    assert revision() == seen["revision"] + (status == 200)
    return reply


def letter(number):
    return {1: " ", 2: "-"}.get(number, chr(0x20000 + number))


def design(number, width):
    """0 to 15 have one outline, 16 to 31 have two, and the rest have 32, which all collide."""
    made = {
        "typed_as": letter(number),
        "width": {"from": name(number - 1)} if number else {"units": width},
        "anchors": {name(anchor): {"x": anchor, "y": anchor} for anchor in range(32)},
    }
    if number < 32:
        made["outline"] = {"left": 0, "bottom": 0, "right": 900, "top": 900}
        made["parts"] = [{"character": name(number - 16)}] if number >= 16 else []
    else:
        place = {"attach": {"anchor": name(0), "to_anchor": name(1)}}
        made["parts"] = [{"character": name(part), "place": place} for part in range(16, 32)]
    return made


def add(numbers, width):
    accept(propose([(number, {"add": design(number, width)}) for number in numbers]))


def redraw(left, number=0):
    return number, {"set_outline": {"left": left, "bottom": 0, "right": 900, "top": 900}}


def add_sealed_font(numbers):
    """Adds font 1, whose sealed documents are drawn at random from these characters."""
    call("POST", "/fonts", {"name": "Large"}, 201)
    for first in range(0, CHARACTERS, BATCH):
        add(range(first, min(first + BATCH, CHARACTERS)), 1_000)

    draw = random.Random(1)
    for _ in range(DOCUMENTS):
        text = "\u00ad".join(letter(number) for number in draw.choices(numbers, k=CODE_POINTS // 2))
        document = {"title": "Old", "measure": 1, "paragraphs": [text]}
        added = call("POST", "/fonts/1/documents", document, 201)
        call("POST", f"/fonts/1/documents/{added['id']}/seal", {"revision": revision()})
