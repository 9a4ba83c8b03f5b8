#!/usr/bin/env python3
"""Closes the terminal of the built program, $PROGRAM, while its outline can't be saved or it's busy."""
import os
import time

from outlines import chain, guess, outline_of, people_in
from terminal import press, wait_until, window

with window("replaced") as (keyboard, outline):
    outline.write_text(outline_of(["Zed"]))
    press(keyboard, b"pBo\r", b"rescued-1.json")
    press(keyboard, b"pCy\r", b"Cy")
assert people_in("replaced/rescued-1.json") == ["Ann", "Bo", "Cy"]
assert outline.read_text() == outline_of(["Zed"])

# The last check mustn't wait for a pipe's writer.
with window("piped") as (keyboard, outline):
    press(keyboard, b"pBo\r", b"Bo")
    wait_until(lambda: people_in(outline) == ["Ann", "Bo"])
    os.mkfifo("pipe")
    os.rename("pipe", outline)
assert people_in("piped/rescued-1.json") == ["Ann", "Bo"]

# The change is saved before the long work begins, and the last check doesn't wait for that to end.
slow_readings = outline_of(["Ann", "Al"], 600, [guess("6", "Al", "Ann")] * 10 + chain(600, "100"))
slow_pages = outline_of(["Ann", "Al"], 300, chain(300))
for folder, key, contents in [("comparing", "v", slow_readings), ("reporting", "w", slow_readings), ("writing", "w", slow_pages)]:
    with window(folder, contents) as (keyboard, outline):
        os.write(keyboard, f"pBo\r/Ann\r{key}".encode())
        wait_until(lambda: "Bo" in people_in(outline))
        time.sleep(0.5)
        outline.write_text(outline_of(["Zed"]))
    assert people_in(f"{folder}/rescued-1.json") == ["Ann", "Al", "Bo"]
