"""Outlines for the scripts to open. Their companies are C0, C1 and so on, with C0 at the top."""
import json
import random
from pathlib import Path


def outline_of(people, count=0, holdings=()):
    """Returns the text of an outline.json with `count` companies."""
    return json.dumps({"people": people, "companies": [f"C{n}" for n in range(count)], "holdings": holdings})


def people_in(path):
    return json.loads(Path(path).read_text())["people"]


def holding(owner, company, profits):
    return {"owner": owner, "company": company, "profits": profits, "source": "Filing"}


def guess(profits, owner="Ann", rival="Bo"):
    """Returns a guessed stake in C0, with one other candidate."""
    return holding(owner, "C0", profits) | {"is_guess": True, "other_candidates": [rival]}


def chain(count, profits="51"):
    """Each company is held by the one before it."""
    return [holding(f"C{number - 1}", f"C{number}", profits) for number in range(1, count)]


def conglomerate(count):
    """Each company has a parent, and some have a second corporate owner."""
    choose = random.Random(1)
    holdings = []
    for number in range(1, count):
        holdings.append(holding(f"C{choose.randrange(number)}", f"C{number}", choose.choice(["51", "60", "2/3"])))
        if number % 5 == 0:
            holdings.append(holding(f"C{choose.randrange(number)}", f"C{number}", "12.5"))
    return holdings


def ladder(count):
    """Each company is held by the two before it, so the chains grow like Fibonacci's numbers."""
    holdings = [holding("C0", "C1", "100")]
    for number in range(2, count):
        holdings += [holding(f"C{number - 1}", f"C{number}", "2/3"), holding(f"C{number - 2}", f"C{number}", "1/3")]
    return holdings


def three_holders_each(people, count):
    """Each company is held by three of the people and the companies before it."""
    choose = random.Random(1)
    parties, holdings = list(people), []
    for number in range(count):
        for owner, profits in zip(choose.sample(parties, 3), ["51", "30", "10"]):
            holdings.append(holding(owner, f"C{number}", profits))
        parties.append(f"C{number}")
    return holdings
