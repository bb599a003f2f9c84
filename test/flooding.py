"""What flood_of_reads.py and flood_of_writes.py share. As one script they take over a minute."""
import time
from contextlib import contextmanager

from client import ADMIN_TOKEN, add_contributor, call, repeating, send, serving

# An account may have 16 requests in flight. This keeps those full, while as many again get 429.
AT_ONCE = 32


def seconds(work):
    started = time.monotonic()
    work()
    return time.monotonic() - started


def proposal(changes):
    return {"title": "A change", "edits": [{"character": c, "change": e} for c, e in changes]}


def propose(font, body, token=ADMIN_TOKEN):
    return f"/proposals/{call('POST', f'{font}/proposals', body, 201, token)['id']}"


def add_font(name, designs):
    font = f"/fonts/{call('POST', '/fonts', {'name': name}, 201)['id']}"
    added = proposal((name, {"add": {"width": {"units": 1}, **d}}) for name, d in designs.items())
    call("POST", f"{propose(font, added)}/accept", {"revision": 0})
    return font


def costly_designs():
    """Nearly 10,000 characters, each with 32 anchors and 32 outlines that all collide."""
    long = [f"{number:063}" for number in range(32)]
    box = {"left": 0, "bottom": 0, "right": 9, "top": 9}
    designs = {name: {"outline": box} for name in long}
    for outer, inner in zip(long[16:], long):
        designs[outer]["parts"] = [{"character": inner}]
    designs |= {"a": {"typed_as": "a"}, "space": {"typed_as": " "}}
    designs["heap"] = {
        "anchors": {name: {"x": 0, "y": 0} for name in long},
        "parts": [{"character": name} for name in long[16:]],
    }
    return designs | {f"c{number}": {"parts": [{"character": "heap"}]} for number in range(9900)}


def flood(method, path, body, token, small_font):
    """A maintainer's requests to another font have to take less time than one costly request."""
    done = 201 if method == "POST" else 200
    alone = seconds(lambda: call(method, path, body, done, token))

    def pester():
        status, code = send(method, path, body, token).outcome()
        assert status in (done, 429) or code == "too_many_proposals", (path, status, code)

    waits = []
    with repeating(*[pester] * AT_ONCE, pause=0.05):
        for _ in range(9):
            time.sleep(0.2)
            assert send("GET", "/healthz").status == 200, path
            waits.append(seconds(lambda: call("GET", f"{small_font}/characters")))

    usual = sorted(waits)[len(waits) // 2]
    assert usual < alone / 2, f"{path} takes {alone:.2f} s, and kept others waiting {usual:.2f} s"


@contextmanager
def serving_two_fonts():
    """Gives the block a small font, a costly one and a contributor's token."""
    with serving():
        yield add_font("Small", {"A": {}}), add_font("Costly", costly_designs()), add_contributor()
