#!/usr/bin/env python3
"""Runs the built program on very busy cards whose pending purchases post in one download."""
import sys

sys.dont_write_bytecode = True
from support.busy_cards import city_finals, city_purchases, entry, follow, start_bank


def among_other_entries(count=3_000, other_count=50_000):
    purchases, finals = city_purchases(count), city_finals(count + other_count)
    assert follow("among", [purchases, finals]).kept_ids == list(zip(purchases, finals))


def many_merchants_keep_their_ids(count=53_000):
    purchases, finals = city_purchases(count), city_finals(count)
    assert follow("merchants", [purchases, finals]).kept_ids == list(zip(purchases, finals))


def one_fuel_brand(count=53_000):
    """Only the first purchase has an amount of its own, so the others are all in doubt."""
    amounts = [3000] + [3001 + n % 4000 for n in range(count - 1)]
    purchases = [entry(3, a, f"SHELL OIL {n:05}", "pending") for n, a in enumerate(amounts)]
    finals = [entry(1, a, f"Shell Oil {n:05}", "posted") for n, a in enumerate(amounts)]
    assert follow("fuel", [purchases, finals]).kept_ids == [(purchases[0], finals[0])]


if __name__ == "__main__":
    start_bank(page_size=500)
    among_other_entries()
    many_merchants_keep_their_ids()
    one_fuel_brand()
