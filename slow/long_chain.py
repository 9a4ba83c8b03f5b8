#!/usr/bin/env python3
"""Ends the built program during a change to a chain of 850 companies, which is slow even to open.

    stet build && PROGRAM=$PWD/tmp/main slow/long_chain.py
"""
import os
import signal
import sys
import tempfile
from pathlib import Path

sys.path.insert(0, str(Path(__file__).resolve().parents[1] / "test"))
from outlines import chain, guess, outline_of, people_in
from terminal import type_ahead, window

contents = outline_of(["Ann", "Bo"], 850, [guess("60")] + chain(850))
folder = tempfile.TemporaryDirectory()
os.chdir(folder.name)

for ending in [signal.SIGHUP, signal.SIGTERM]:
    with window(ending.name, contents, ending, is_rescued=False) as (keyboard, outline):
        type_ahead(keyboard, "pZed\r")
    assert people_in(outline) == ["Ann", "Bo", "Zed"]

with window("replaced", contents) as (keyboard, outline):
    outline.write_text(outline_of(["Cy"]))
    type_ahead(keyboard, "pZed\r")
assert people_in("replaced/rescued-1.json") == ["Ann", "Bo", "Zed"]
assert outline.read_text() == outline_of(["Cy"])
