#!/usr/bin/env python3
"""Closes the terminal of the built program, $PROGRAM, while its outline can't be saved or it's busy."""
import fcntl
import json
import os
import pty
import select
import signal
import subprocess
import termios
import time
from contextlib import contextmanager
from pathlib import Path


def outline_of(person):
    return json.dumps({"people": [person], "companies": [], "holdings": []})


def long_chain(count, profits, guesses):
    """Al holds some guesses at the top of a chain of companies, and Ann is their other candidate."""
    guess = {"owner": "Al", "company": "C0", "profits": "6", "is_guess": True, "other_candidates": ["Ann"]}
    chain = [{"owner": f"C{n - 1}", "company": f"C{n}", "profits": profits} for n in range(1, count)]
    holdings = [one | {"source": "Filing"} for one in [guess] * guesses + chain]
    return json.dumps({"people": ["Ann", "Al"], "companies": [f"C{n}" for n in range(count)], "holdings": holdings})


def press(keyboard, keys, text):
    os.write(keyboard, keys)
    seen = b""
    while text not in seen:
        assert select.select([keyboard], [], [], 30)[0], f"it didn't show {text}"
        seen += os.read(keyboard, 65536)


def wait_until(is_done):
    deadline = time.monotonic() + 30
    while not is_done():
        assert time.monotonic() < deadline, "it took too long"
        time.sleep(0.02)


def people_in(path):
    return json.loads(Path(path).read_text())["people"]


@contextmanager
def window(folder, contents=outline_of("Ann")):
    """Opens an outline, and closes the window afterward."""
    os.mkdir(folder)
    outline = Path(folder, "outline.json")
    outline.write_text(contents)
    keyboard, terminal = pty.openpty()
    program = subprocess.Popen(
        [os.environ["PROGRAM"], folder],
        stdin=terminal,
        stdout=terminal,
        stderr=terminal,
        start_new_session=True,
        preexec_fn=lambda: fcntl.ioctl(0, termios.TIOCSCTTY, 0),
    )
    os.close(terminal)
    try:
        press(keyboard, b"", b"Ann")
        yield keyboard, outline
        os.close(keyboard)
        assert program.wait(30) == -signal.SIGHUP
    finally:
        program.kill()
    assert sorted(os.listdir(folder)) == ["outline.json", "rescued-1.json"]


with window("replaced") as (keyboard, outline):
    outline.write_text(outline_of("Zed"))
    press(keyboard, b"pBo\r", b"rescued-1.json")
    press(keyboard, b"pCy\r", b"Cy")
assert people_in("replaced/rescued-1.json") == ["Ann", "Bo", "Cy"]
assert outline.read_text() == outline_of("Zed")

# The last check mustn't wait for a pipe's writer.
with window("piped") as (keyboard, outline):
    press(keyboard, b"pBo\r", b"Bo")
    wait_until(lambda: people_in(outline) == ["Ann", "Bo"])
    os.mkfifo("pipe")
    os.rename("pipe", outline)
assert people_in("piped/rescued-1.json") == ["Ann", "Bo"]

# The change is saved before the long work begins, and the last check doesn't wait for that to end.
slow_readings, slow_pages = long_chain(600, "100", guesses=10), long_chain(300, "51", guesses=0)
for folder, key, contents in [("comparing", "v", slow_readings), ("reporting", "w", slow_readings), ("writing", "w", slow_pages)]:
    with window(folder, contents) as (keyboard, outline):
        os.write(keyboard, f"pBo\r/Ann\r{key}".encode())
        wait_until(lambda: "Bo" in people_in(outline))
        time.sleep(0.5)
        outline.write_text(outline_of("Zed"))
    assert people_in(f"{folder}/rescued-1.json") == ["Ann", "Al", "Bo"]
