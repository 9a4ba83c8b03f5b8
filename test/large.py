#!/usr/bin/env python3
"""Opens large outlines in the built program, $PROGRAM, moves a guess, merges, compares readings and writes the report."""
import time
from fractions import Fraction

from outlines import chain, conglomerate, guess, holding, ladder, outline_of
from terminal import launch, press, press_quit


def run(folder, count, holdings, steps):
    """Takes the steps in a new outline. Returns the report, and how long the slowest step took."""
    times = []
    with launch(folder, outline_of(["Ann", "Bo"], count, holdings)) as (program, keyboard):
        for step, keys, expected in [("open", b"", b"Outline")] + steps:
            started = time.monotonic()
            press(keyboard, keys, expected)
            times.append(time.monotonic() - started)
            print(f"{folder} of {count}, {step}: {times[-1]:.2f} s")
        assert press_quit(program, keyboard) == 0
    with open(f"{folder}/findings.txt", encoding="utf-8") as file:
        return file.readlines(), max(times)


def shares_of_top(holdings):
    """Python's fractions say what percentage of each company's profits reaches C0."""
    shares = {"C0": Fraction(100)}
    for one in holdings:
        stake = Fraction(one["profits"]) / (1 if "/" in one["profits"] else 100)
        shares[one["company"]] = shares.get(one["company"], 0) + shares[one["owner"]] * stake
    return shares


def first_figure(text):
    return sum(map(Fraction, text.split("%")[0].split()))


def check(shape, count):
    steps = [("move", b"\x1b[B ", b"Moved"), ("report", b"w", b"findings.txt")]
    report, _ = run(shape.__name__, count, [guess("100")] + shape(count), steps)
    shares = shares_of_top(shape(count))
    summaries = [line for line in report if line.startswith(("Control: ", "Profits: "))]
    assert summaries[0::2] == ["Control: Bo ?\n"] * count
    for number, line in enumerate(summaries[1::2]):
        assert first_figure(line.removeprefix("Profits: Bo ")) == shares[f"C{number}"], line


def check_readings(shape):
    """Fifty companies are under the same 1,024 readings."""
    steps = [("report", b"w", b"findings.txt"), ("compare", b"v", b"1,024"), ("close", b"\x1b", b"Outline")]
    report, slowest = run(f"{shape.__name__}_readings", 50, [guess("6")] * 10 + shape(50), steps)
    assert slowest <= 5
    shares = shares_of_top(shape(50))
    assert report.count("  ? Bo in 11 of 1,024\n") == 50
    ranges = [line.removeprefix("  ? Bo 0% to ") for line in report if line.startswith("  ? Bo 0% to ")]
    assert [first_figure(line) for line in ranges] == [shares[f"C{n}"] * Fraction(6, 10) for n in range(50)]


def check_merge(count):
    """The last company is another spelling of C0, and has half of its shareholders and holdings."""
    twin, whole = f"C{count}", conglomerate(count)
    split = [one | {"owner": twin} if one["owner"] == "C0" and at % 2 else one for at, one in enumerate(whole)]
    question = f"/{twin}\rr\x15c0\r".encode()
    steps = [("ask", question, b"merges"), ("merge", b"y", b"Merged"), ("report", b"w", b"findings.txt")]
    merged, _ = run("merged", count + 1, [guess("50"), holding("Bo", twin, "50")] + split, steps)
    expected, _ = run("one_name", count, [guess("50"), holding("Bo", "C0", "50")] + whole, steps[2:])
    assert merged == expected


check(conglomerate, 2000)
check_merge(2000)
check(ladder, 80)
check(chain, 80)
for shape in [conglomerate, ladder, chain]:
    check_readings(shape)
