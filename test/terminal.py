"""Runs the built program, $PROGRAM, in a terminal of its own."""
import fcntl
import os
import pty
import select
import signal
import struct
import subprocess
import termios
import time
from contextlib import contextmanager
from pathlib import Path

from outlines import outline_of


def type_ahead(keyboard, keys):
    os.write(keyboard, keys.encode())
    time.sleep(1)


def press(keyboard, keys, text):
    os.write(keyboard, keys)
    seen = b""
    while text not in seen:
        assert select.select([keyboard], [], [], 120)[0], f"it didn't show {text}"
        seen += os.read(keyboard, 65536)


def press_quit(program, keyboard):
    """Returns the exit code. The program can't end until its last output has been read."""
    os.write(keyboard, b"q")
    try:
        while os.read(keyboard, 65536):
            pass
    except OSError:
        pass  # This is how Linux says that the program has closed the terminal.
    return program.wait()


def wait_until(is_done):
    deadline = time.monotonic() + 30
    while not is_done():
        assert time.monotonic() < deadline, "it took too long"
        time.sleep(0.02)


@contextmanager
def launch(folder, contents):
    """Starts the program on an outline in a new folder, and afterward kills it if it's still running."""
    os.mkdir(folder)
    Path(folder, "outline.json").write_text(contents)
    keyboard, terminal = pty.openpty()
    fcntl.ioctl(terminal, termios.TIOCSWINSZ, struct.pack("4H", 24, 80, 0, 0))
    program = subprocess.Popen(
        [os.environ["PROGRAM"], folder],
        stdin=terminal,
        stdout=terminal,
        stderr=terminal,
        start_new_session=True,
        preexec_fn=lambda: fcntl.ioctl(0, termios.TIOCSCTTY, 0),
    )
    os.close(terminal)
    try:
        yield program, keyboard
    finally:
        program.kill()


@contextmanager
def window(folder, contents=outline_of(["Ann"]), ending=signal.SIGHUP, is_rescued=True):
    """Opens an outline, and afterward closes the window, or sends another signal."""
    with launch(folder, contents) as (program, keyboard):
        press(keyboard, b"", b"Ann")
        yield keyboard, Path(folder, "outline.json")
        if ending == signal.SIGHUP:
            os.close(keyboard)
        else:
            program.send_signal(ending)
        assert program.wait(30) == -ending
    assert sorted(os.listdir(folder)) == ["outline.json"] + ["rescued-1.json"] * is_rescued
