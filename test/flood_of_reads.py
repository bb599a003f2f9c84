#!/usr/bin/env python3
"""Has one contributor flood the built program with costly reads, while a maintainer works."""
from client import call
from flooding import flood, proposal, propose, serving_two_fonts

with serving_two_fonts() as (small_font, font, token):
    moved = proposal([("heap", {"set_anchors": {f"{0:063}": {"x": 1, "y": 1}}})])
    review = f"{propose(font, moved, token)}/review?limit=1"
    text = {"title": "Long", "measure": 1, "paragraphs": ["a" + " a" * 24_999]}
    document = f"documents/{call('POST', f'{font}/documents', text, 201)['id']}"
    wider = proposal([("a", {"set_width": {"units": 2}})])
    reflow = f"{propose(font, wider, token)}/review/{document}"
    long = proposal([("c0", {"set_parts": [{"character": "c1"}]})] * 28_000)
    shown = propose(font, long, token)

    # This is every read on which a contributor can cause much more work than they send.
    reads = [f"{font}/{part}" for part in ["characters", "characters/c0", "samples", document]]
    for path in [review, reflow, shown, *reads]:
        flood("GET", path, None, token, small_font)
