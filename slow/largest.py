#!/usr/bin/env python3
"""Fills a font to every limit at once, and runs each of its routes in the built program."""
from large_font import (
    BATCH, CHARACTERS, CODE_POINTS, DOCUMENTS, accept, add, amend, letter, name, propose,
)
from client import call, serving

SAMPLES, LINE = 2_000, 500
WIDEST = 1_000_000_000
MOST_REDRAWS = 14_073  # This many fit in a request of 2 MiB.


def document(number):
    """The first has the most bytes. The rest have the most lines, in one paragraph or in 1,000."""
    words = [letter(3 + word % 270) for word in range(CODE_POINTS // 2)]
    if number == 0:
        paragraphs = ["".join(words * 2)]
    elif number % 2:
        paragraphs = ["\u00ad".join(words) + words[0]]
    else:
        paragraphs = [" ".join(words[:25]) + words[0]] * 1_000
    return {"title": words[0] * 200, "measure": WIDEST, "paragraphs": paragraphs}


def run():
    call("POST", "/fonts", {"name": "Largest"}, 201)
    add([0], WIDEST)
    line = {"text": chr(0x20000) * LINE}
    for _ in range(SAMPLES):
        assert call("POST", "/fonts/1/samples", line, 201)["length"] == LINE * WIDEST

    spare = [propose([(0, "remove")]) for _ in range(100)]
    assert propose([(0, "remove")], 409)["code"] == "too_many_proposals"
    for proposal in spare:
        call("DELETE", f"/proposals/{proposal['id']}", status=204)

    add(range(1, 1 + BATCH), WIDEST)
    for number in range(DOCUMENTS - 1):
        call("POST", "/fonts/1/documents", document(number), 201)

    for first in range(1 + BATCH, CHARACTERS, BATCH):
        add(range(first, min(first + BATCH, CHARACTERS)), WIDEST)

    call("POST", "/fonts/1/documents", document(DOCUMENTS - 1), 201)
    assert call("POST", "/fonts/1/documents", document(0), 409)["code"] == "too_many_documents"
    assert len(call("GET", "/fonts/1/documents")["items"]) == DOCUMENTS
    assert len(call("GET", "/fonts/1/documents/2")["paragraphs"][0]["lines"]) == CODE_POINTS // 2

    last = CHARACTERS - 1
    assert call("POST", "/fonts/1/samples", line, 409)["code"] == "too_many_samples"
    assert len(call("GET", "/fonts/1/samples")["items"]) == 100
    assert len(call("GET", "/fonts/1/characters")["items"][-1]["collisions"]) == 32 * 31 // 2
    cycle = propose([(0, {"set_width": {"from": name(last)}})], 409)["characters"]
    assert name(0) in cycle and name(last) in cycle

    shifted = {"set_outline": {"left": 1, "bottom": 0, "right": 901, "top": 900}}
    redraws = [(number % 32, shifted) for number in range(MOST_REDRAWS + 1)]
    redrawn = propose(redraws[1:])
    amend(redrawn, redraws, 413)
    redrawn = amend(redrawn, redraws[:-1])
    assert redrawn == call("GET", f"/proposals/{redrawn['id']}")
    review = call("GET", f"/proposals/{redrawn['id']}/review")
    assert len(review["with_moves"]) == CHARACTERS and len(review["details"][-1]["moves"]) == 32

    proposal = propose([
        (0, {"set_width": {"units": 1}}),
        (31, {"set_anchors": {name(0): {"x": 5, "y": 5}}}),
    ])
    review = call("GET", f"/proposals/{proposal['id']}/review")
    assert len(review["changed"]) == CHARACTERS
    assert len(review["with_moves"]) == len(review["with_new_collisions"]) == CHARACTERS - 32
    assert [sample["after"] for sample in review["samples"]] == [LINE] * SAMPLES
    assert [each["lines_before"] for each in review["documents"]] == [25_000] * (DOCUMENTS - 1)
    shown = call("GET", f"/proposals/{proposal['id']}/review/documents/3")["paragraphs"]
    assert [(len(each["before"]), len(each["after"])) for each in shown] == [(25, 1)] * 1_000

    everything = [name(number) for number in range(CHARACTERS)]
    seen = accept(proposal)
    for number in range(1, DOCUMENTS + 1):
        seen = call("POST", f"/fonts/1/documents/{number}/seal", seen)

    widest = propose([(0, {"set_width": {"units": WIDEST}})])
    refusal = call("POST", f"/proposals/{widest['id']}/accept", seen, 409)
    assert refusal["documents"] == list(range(1, DOCUMENTS + 1))

    call("POST", "/fonts/1/freeze", {**accept(redrawn), "characters": everything})
    assert propose([(0, {"set_width": {"units": 2}})], 409)["code"] == "frozen_width"
    assert call("GET", f"/fonts/1/characters/{name(last)}")["shape"]["width"] == 1


with serving():
    run()
