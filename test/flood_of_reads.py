#!/usr/bin/env python3
"""Has one contributor flood the built program with costly reads, while a maintainer works."""
from flooding import ask, flood, proposal, with_server


def run(small_font, font, token):
    moved = proposal([("heap", {"set_anchors": {f"{0:063}": {"x": 1, "y": 1}}})])
    review = f"/proposals/{ask(f'{font}/proposals', moved, token)['id']}/review?limit=1"
    text = {"title": "Long", "measure": 1, "paragraphs": ["a" + " a" * 24_999]}
    document = f"documents/{ask(f'{font}/documents', text)['id']}"
    wider = proposal([("a", {"set_width": {"units": 2}})])
    reflow = f"/proposals/{ask(f'{font}/proposals', wider, token)['id']}/review/{document}"
    long = proposal([("c0", {"set_parts": [{"character": "c1"}]})] * 28_000)
    shown = f"/proposals/{ask(f'{font}/proposals', long, token)['id']}"

    # This is every read on which a contributor can cause much more work than they send.
    reads = [f"{font}/{part}" for part in ["characters", "characters/c0", "samples", document]]
    for path in [review, reflow, shown, *reads]:
        flood(path, None, token, small_font)


with_server(run)
