#!/usr/bin/env python3
"""Has one contributor flood the built program with costly writes, while a maintainer works."""
from flooding import flood, proposal, propose, serving_two_fonts

with serving_two_fonts() as (small_font, font, token):
    moved = proposal([("heap", {"set_anchors": {f"{0:063}": {"x": 1, "y": 1}}})])
    amended = propose(font, moved, token)

    # This is every write on which a contributor can cause much more work than they send.
    flood("POST", f"{font}/proposals", moved, token, small_font)
    flood("PUT", amended, moved, token, small_font)
