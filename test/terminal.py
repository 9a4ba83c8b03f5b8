"""Runs the built program, $PROGRAM, in a terminal that's then closed."""
import fcntl
import json
import os
import pty
import select
import signal
import subprocess
import termios
import time
from contextlib import contextmanager
from pathlib import Path


def outline_of(person):
    return json.dumps({"people": [person], "companies": [], "holdings": []})


def large_outline(people, count, holdings):
    holdings = [one | {"source": "Filing"} for one in holdings]
    return json.dumps({"people": people, "companies": [f"C{n}" for n in range(count)], "holdings": holdings})


def chain(count):
    return [{"owner": f"C{n - 1}", "company": f"C{n}", "profits": "51"} for n in range(1, count)]


def type_ahead(keyboard, keys):
    os.write(keyboard, keys.encode())
    time.sleep(1)


def press(keyboard, keys, text):
    os.write(keyboard, keys)
    seen = b""
    while text not in seen:
        assert select.select([keyboard], [], [], 120)[0], f"it didn't show {text}"
        seen += os.read(keyboard, 65536)


def wait_until(is_done):
    deadline = time.monotonic() + 30
    while not is_done():
        assert time.monotonic() < deadline, "it took too long"
        time.sleep(0.02)


def people_in(path):
    return json.loads(Path(path).read_text())["people"]


@contextmanager
def window(folder, contents=outline_of("Ann"), ending=signal.SIGHUP, is_rescued=True):
    """Opens an outline, and afterward closes the window, or sends another signal."""
    os.mkdir(folder)
    outline = Path(folder, "outline.json")
    outline.write_text(contents)
    keyboard, terminal = pty.openpty()
    program = subprocess.Popen(
        [os.environ["PROGRAM"], folder],
        stdin=terminal,
        stdout=terminal,
        stderr=terminal,
        start_new_session=True,
        preexec_fn=lambda: fcntl.ioctl(0, termios.TIOCSCTTY, 0),
    )
    os.close(terminal)
    try:
        press(keyboard, b"", b"Ann")
        yield keyboard, outline
        if ending == signal.SIGHUP:
            os.close(keyboard)
        else:
            program.send_signal(ending)
        assert program.wait(30) == -ending
    finally:
        program.kill()
    assert sorted(os.listdir(folder)) == ["outline.json"] + ["rescued-1.json"] * is_rescued
