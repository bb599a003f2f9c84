#!/usr/bin/env python3
"""Races a freeze against a change of width, in two copies of the built program on one database."""
from concurrent.futures import ThreadPoolExecutor

from client import PORT, call, send, serving

OTHER_PORT = PORT + 1


def propose(font, changes):
    edits = [{"character": name, "change": change} for name, change in changes.items()]
    added = call("POST", f"{font}/proposals", {"title": "Widths", "edits": edits}, 201)
    return f"/proposals/{added['id']}"


def race(number, pool):
    font = f"/fonts/{call('POST', '/fonts', {'name': str(number)}, 201)['id']}"
    first = propose(font, {
        "A": {"add": {"width": {"units": 600}}},
        "Aring": {"add": {"width": {"from": "A"}}},
        "Aringacute": {"add": {"width": {"from": "Aring"}}},
    })
    seen = call("POST", f"{first}/accept", {"revision": 0}, port=OTHER_PORT)
    wider = propose(font, {"A": {"set_width": {"units": 610}}})
    review = call("GET", f"{wider}/review", port=OTHER_PORT)
    assert review["changed"] == ["A", "Aring", "Aringacute"]

    freeze = {**seen, "characters": ["Aringacute"]}
    accepting = pool.submit(send, "POST", f"{wider}/accept", seen)
    freezing = pool.submit(send, "POST", f"{font}/freeze", freeze, port=OTHER_PORT)
    ends = (accepting.result().outcome(), freezing.result().outcome())
    saved = call("GET", f"{font}/characters/Aringacute")
    outcome = (ends, saved["is_frozen"], saved["shape"]["width"])
    won, lost = (200, None), (409, "stale_revision")
    change_won = ((won, lost), False, 610)
    freeze_won = ((lost, won), True, 600)
    assert outcome in [change_won, freeze_won], outcome


with serving([PORT, OTHER_PORT]), ThreadPoolExecutor(2) as pool:
    for number in range(40):
        race(number, pool)
