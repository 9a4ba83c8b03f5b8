#!/usr/bin/env python3
"""Ends the built program, $PROGRAM, while it has more to work out than a signal leaves time for."""
import json
import signal

from outlines import chain, holding, outline_of, people_in, three_holders_each
from terminal import press, type_ahead, window

# This opens at once, but takes over 10 s to work out without the holding that closes the circle.
circle = outline_of(["Ann"], 850, [holding("C849", "C0", "1")] + chain(850))
to_that_holding = b"\x1b[F"


def count_holdings(path):
    return len(json.loads(path.read_text())["holdings"])


for ending in [signal.SIGHUP, signal.SIGTERM]:
    with window(ending.name, circle, ending, is_rescued=False) as (keyboard, outline):
        press(keyboard, b"pZed\r" + to_that_holding, b"1% C0")
        type_ahead(keyboard, "d")
    assert people_in(outline) == ["Ann", "Zed"] and count_holdings(outline) == 849

with window("replaced", circle) as (keyboard, outline):
    press(keyboard, to_that_holding, b"1% C0")
    outline.write_text(outline_of(["Cy"]))
    type_ahead(keyboard, "d")
assert count_holdings(outline.with_name("rescued-1.json")) == 849
assert outline.read_text() == outline_of(["Cy"])

# Keys that change nothing can be slow too, since each row has a page.
with window("paging", circle, is_rescued=False) as (keyboard, outline):
    type_ahead(keyboard, "pZed\r/C849\r" + "\x1b[A" * 100)
assert people_in(outline) == ["Ann", "Zed"]

people, zeds = ["Ann"] + [f"P{n}" for n in range(99)], [f"Zed {n}" for n in range(1, 41)]
crowded = outline_of(people, 2000, three_holders_each(people, 2000))
with window("typed_ahead", crowded, is_rescued=False) as (keyboard, outline):
    type_ahead(keyboard, "".join(f"p{zed}\r" for zed in zeds))
kept = people_in(outline)
assert "Zed 1" in kept and kept == (people + zeds)[: len(kept)]
