#!/usr/bin/env python3
"""Accepts changes to a large font, whose long sealed documents use all of its characters."""
from large_font import CHARACTERS, DOCUMENTS, accept, add_sealed_font, propose, redraw
from client import add_contributor, call, repeating, serving


def run():
    for left in range(1, 16):
        accept(propose([redraw(left)]))

    token = add_contributor()
    review = f"/proposals/{propose([redraw(499)], token=token)['id']}/review"
    with repeating(lambda: call("GET", review, token=token)):
        for left in range(16, 31):
            accept(propose([redraw(left)]))

    refusal = accept(propose([(0, {"set_width": {"units": 0}})]), 409)
    assert refusal["code"] == "sealed_document"
    assert refusal["documents"] == list(range(1, DOCUMENTS + 1))


with serving():
    add_sealed_font(range(3, CHARACTERS))
    run()
