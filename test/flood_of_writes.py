#!/usr/bin/env python3
"""Has one contributor flood the built program with costly writes, while a maintainer works."""
from flooding import ask, flood, proposal, with_server


def run(small_font, font, token):
    moved = proposal([("heap", {"set_anchors": {f"{0:063}": {"x": 1, "y": 1}}})])
    amended = f"/proposals/{ask(f'{font}/proposals', moved, token)['id']}"

    # This is every write on which a contributor can cause much more work than they send.
    flood(f"{font}/proposals", moved, token, small_font)
    flood(amended, moved, token, small_font, "PUT")


with_server(run)
