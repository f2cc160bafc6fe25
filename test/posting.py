#!/usr/bin/env python3
"""Runs the built program on very busy cards whose pending purchases post in one download."""
import os
import resource
import sys

sys.dont_write_bytecode = True
from large import activity, apply, ask, bank, cards, entry, shop, tally


def post(card, *lists):
    """Downloads each list in turn. Returns the pairs of entries that share an id in the last."""
    request = {"app": "penny", "card": card}
    held = {}
    for listed in lists:
        cards[card] = listed
        # Other cards wait while the worker computes, so that's the time that's limited.
        before = resource.getrusage(resource.RUSAGE_CHILDREN).ru_utime
        [answer] = ask([request], "--fresh-for", "0s")
        seconds = resource.getrusage(resource.RUSAGE_CHILDREN).ru_utime - before
        assert seconds < 10, f"{card} computed for {seconds:.0f} s"

        request["cursor"] = answer["cursor"]
        kept = [(held[c["id"]], c["entry"]) for c in answer["changes"] if c["type"] == "changed"]
        assert tally(apply(held, answer).values()) == tally(listed)
    return kept


def city_purchases(count):
    return [entry(3, 2000, f"SQ *CITY {shop(n).upper()}", "pending") for n in range(count)]


def city_finals(count):
    return [entry(1, 2400, f"City {shop(n)} Oakland", "posted") for n in range(count)]


def among_other_entries(count=3_000, other_count=50_000):
    purchases, finals = city_purchases(count), city_finals(count + other_count)
    assert post("among", purchases, finals) == list(zip(purchases, finals))


def many_merchants(count=53_000):
    purchases, finals = city_purchases(count), city_finals(count)
    assert post("merchants", purchases, finals) == list(zip(purchases, finals))


def one_fuel_brand(count=53_000):
    """Only the first purchase has an amount of its own, so the others are all in doubt."""
    amounts = [3000] + [3001 + n % 4000 for n in range(count - 1)]
    purchases = [entry(3, a, f"SHELL OIL {n:05}", "pending") for n, a in enumerate(amounts)]
    finals = [entry(1, a, f"Shell Oil {n:05}", "posted") for n, a in enumerate(amounts)]
    assert post("fuel", purchases, finals) == [(purchases[0], finals[0])]


if __name__ == "__main__":
    bank.start(int(os.environ["PORT"]), activity, page_size=500)
    among_other_entries()
    many_merchants()
    one_fuel_brand()
