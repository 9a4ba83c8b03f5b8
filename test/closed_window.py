#!/usr/bin/env python3
"""Closes the terminal of the built program, $PROGRAM, while its outline can't be saved."""
import json
import os
import pty
import select
import signal
from pathlib import Path


def outline_of(person):
    return json.dumps({"people": [person], "companies": [], "holdings": []})


def press(keys, text):
    os.write(keyboard, keys)
    seen = b""
    while text not in seen:
        assert select.select([keyboard], [], [], 30)[0], f"it didn't show {text}"
        seen += os.read(keyboard, 65536)


os.mkdir("case")
outline = Path("case/outline.json")
outline.write_text(outline_of("Ann"))

program, keyboard = pty.fork()
if program == 0:
    os.execl(os.environ["PROGRAM"], "ownership", "case")

press(b"", b"Ann")
outline.write_text(outline_of("Zed"))
press(b"pBo\r", b"rescued-1.json")
press(b"pCy\r", b"Cy")
os.close(keyboard)

assert os.waitstatus_to_exitcode(os.waitpid(program, 0)[1]) == -signal.SIGHUP
assert sorted(os.listdir("case")) == ["outline.json", "rescued-1.json"]
assert json.loads(Path("case/rescued-1.json").read_text())["people"] == ["Ann", "Bo", "Cy"]
assert outline.read_text() == outline_of("Zed")
