#!/usr/bin/env python3
"""Reviews and accepts changes to a large font, while contributors keep the server busy."""
import time
from concurrent.futures import ThreadPoolExecutor
from functools import partial

from large_font import CHARACTERS, accept, add_sealed_font, name, propose, redraw, revision, titled
from client import add_contributor, call, encode, repeating, send, serving

ADD_B = {"title": "t", "edits": [{"character": "b", "change": {"add": {"width": {"units": 1}}}}]}
LARGE = encode(titled([redraw(1)] * 14_000))


def accept_beside_proposals():
    for left in range(1, 6):
        token = add_contributor()
        with repeating(lambda: call("POST", "/fonts/2/proposals", ADD_B, 201, token), pause=0.5):
            accept(propose([redraw(left)]))


def churn(font_id, body, token):
    added = call("POST", f"/fonts/{font_id}/proposals", body, 201, token)
    call("PUT", f"/proposals/{added['id']}", body, 200, token)
    call("DELETE", f"/proposals/{added['id']}", None, 204, token)


def accept_any_size_beside_any_write():
    """An edit to every character takes seconds just to save."""
    writes = [(1, titled([redraw(1)])), *[(2, ADD_B)] * 4]
    steps = [partial(churn, *write, add_contributor()) for write in writes]
    for running, pause in [(steps[-1:], 0.5), (steps, 0)]:
        with repeating(*running, pause=pause):
            for size in [1, 100, 3_000, CHARACTERS]:
                moved = {"set_anchors": {name(31): {"x": size, "y": revision()}}}
                accept(propose([(number, moved) for number in range(size)]))


def left_edge():
    return call("GET", f"/fonts/1/characters/{name(0)}")["design"]["outline"]["left"]


def race(proposal, delay, *rival):
    """Sends the rival while the proposal is being accepted, and returns how each ended."""
    with ThreadPoolExecutor(1) as pool:
        seen = {"revision": revision()}
        accepting = pool.submit(send, "POST", f"/proposals/{proposal['id']}/accept", seen)
        time.sleep(delay)
        second = send(*rival)
        return [accepting.result().outcome(), second.outcome()]


def race_acceptances():
    token, won = add_contributor(), (200, None)
    for left, delay in [(10, 0), (20, 1), (30, 3)]:
        was, proposal = left_edge(), propose([redraw(left)], token=token)
        amendment = titled([redraw(left + 1)])
        ends = race(proposal, delay, "PUT", f"/proposals/{proposal['id']}", amendment, token)
        assert (ends, left_edge()) in [
            ([won, (409, "not_open")], left),
            ([(409, "stale_version"), won], was),
        ], ends

        freeze = {"revision": revision(), "characters": [name(0)]}
        ends = race(propose([redraw(left + 2)]), delay, "POST", "/fonts/1/freeze", freeze)
        assert sorted(ends) == [won, (409, "stale_revision")], ends


def pester(method, path, data, token):
    status, code = send(method, path, data, token).outcome()
    is_done = status == (201 if method == "POST" else 200)
    assert is_done or status == 429 or code == "too_many_proposals", (path, status, code)


def review_beside_flood():
    review = f"/proposals/{propose([redraw(499)])['id']}/review"
    step = partial(pester, "POST", "/fonts/1/proposals", LARGE, add_contributor())
    with repeating(*[step] * 300):
        time.sleep(5)
        for _ in range(7):
            call("GET", review)


def decide_beside_every_flood():
    """Three contributors keep their turns full, with each kind of request that takes memory."""
    everything = [redraw(499, number) for number in range(32)]
    proposer, amender, reader = (add_contributor() for _ in range(3))
    floods = [
        ("POST", "/fonts/1/proposals", LARGE, proposer),
        ("PUT", f"/proposals/{propose(everything, token=amender)['id']}", LARGE, amender),
        ("GET", f"/proposals/{propose(everything, token=reader)['id']}/review", None, reader),
    ]
    review = f"/proposals/{propose(everything)['id']}/review"
    redraws = [propose([redraw(left)]) for left in range(1, 6)]
    steps = [partial(pester, *flood) for flood in floods] * 20
    with repeating(*steps, partial(call, "GET", review), pause=0.1):
        for proposal in redraws:
            accept(proposal)


with serving(STET_MEMORY="2G"):
    add_sealed_font(range(3, 273))
    call("POST", "/fonts", {"name": "Empty"}, 201)
    accept_beside_proposals()
    accept_any_size_beside_any_write()
    race_acceptances()
    review_beside_flood()
    decide_beside_every_flood()
