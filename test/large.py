#!/usr/bin/env python3
"""Opens large outlines in the built program, $PROGRAM, moves a guess and writes the report."""
import fcntl
import json
import os
import pty
import random
import select
import struct
import subprocess
import termios
import time
from fractions import Fraction


def holding(owner, company, profits):
    return {"owner": owner, "company": company, "profits": profits, "source": "Filing"}


def conglomerate(count):
    """Each company has a parent, and some have a second corporate owner."""
    choose = random.Random(1)
    holdings = []
    for number in range(1, count):
        holdings.append(holding(f"C{choose.randrange(number)}", f"C{number}", choose.choice(["51", "60", "2/3"])))
        if number % 5 == 0:
            holdings.append(holding(f"C{choose.randrange(number)}", f"C{number}", "12.5"))
    return holdings


def ladder(count):
    """Each company is held by the two before it, so the chains grow like Fibonacci's numbers."""
    holdings = [holding("C0", "C1", "100")]
    for number in range(2, count):
        holdings += [holding(f"C{number - 1}", f"C{number}", "2/3"), holding(f"C{number - 2}", f"C{number}", "1/3")]
    return holdings


def chain(count):
    return [holding(f"C{number - 1}", f"C{number}", "51") for number in range(1, count)]


def wait_for(keyboard, text):
    seen = b""
    while text not in seen:
        assert select.select([keyboard], [], [], 120)[0], f"it didn't show {text}"
        seen += os.read(keyboard, 65536)


def check(shape, count):
    folder = shape.__name__
    holdings = [holding("Ann", "C0", "100") | {"is_guess": True, "other_candidates": ["Bo"]}] + shape(count)
    os.mkdir(folder)
    with open(f"{folder}/outline.json", "w") as file:
        json.dump({"people": ["Ann", "Bo"], "companies": [f"C{n}" for n in range(count)], "holdings": holdings}, file)

    keyboard, terminal = pty.openpty()
    fcntl.ioctl(terminal, termios.TIOCSWINSZ, struct.pack("4H", 24, 80, 0, 0))
    program = subprocess.Popen([os.environ["PROGRAM"], folder], stdin=terminal, stdout=terminal)
    os.close(terminal)
    try:
        for step, keys, expected in [("open", b"", b"Outline"), ("move", b"\x1b[B ", b"Moved"), ("report", b"w", b"findings.txt")]:
            started = time.monotonic()
            os.write(keyboard, keys)
            wait_for(keyboard, expected)
            print(f"{folder} of {count}, {step}: {time.monotonic() - started:.2f} s")
        os.write(keyboard, b"q")
        try:
            while os.read(keyboard, 65536):
                pass
        except OSError:
            pass  # This is how Linux says that the program has closed the terminal.
        assert program.wait() == 0
    finally:
        program.kill()

    # Python's fractions say what Bo gets of each company.
    shares = {"Ann": Fraction(1)}
    for one in holdings:
        stake = Fraction(one["profits"]) / (1 if "/" in one["profits"] else 100)
        shares[one["company"]] = shares.get(one["company"], 0) + shares[one["owner"]] * stake
    with open(f"{folder}/findings.txt", encoding="utf-8") as file:
        summaries = [line for line in file if line.startswith(("Control: ", "Profits: "))]
    assert summaries[0::2] == ["Control: Bo ?\n"] * count
    for number, line in enumerate(summaries[1::2]):
        percent = line.removeprefix("Profits: Bo ").split("%")[0]
        assert sum(map(Fraction, percent.split())) == 100 * shares[f"C{number}"], line


check(conglomerate, 2000)
check(ladder, 80)
check(chain, 80)
