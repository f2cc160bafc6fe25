#!/usr/bin/env python3
"""Runs the built program, over real HTTP, on very busy cards and on many requests at once."""
import sys
from collections import Counter

sys.dont_write_bytecode = True
from support.busy_cards import (
    apply, ask, bank_requests, cards, city_finals, city_purchases, entry, follow, shop, start_bank,
    tally,
)


def busy_card(pending_count=3_000, posted_count=50_000):
    """Every pending purchase posts at once, with a tip and a longer name."""
    settled = [entry(n % 10, 450, "Cafe", "posted") for n in range(posted_count)]
    cards["fleet"] = settled + [
        entry(3, 2000, f"SQ *{shop(n).upper()}", "pending") for n in range(pending_count)
    ]
    [first] = ask([{"app": "penny", "card": "fleet"}])
    held = apply({}, first)
    assert tally(held.values()) == tally(cards["fleet"])

    cards["fleet"] = settled + [
        entry(1, 2400, f"{shop(n)} Oakland", "posted") for n in range(pending_count)
    ]
    request = {"app": "penny", "card": "fleet", "cursor": first["cursor"]}
    [second] = ask([request], "--fresh-for", "0s")
    assert Counter(change["type"] for change in second["changes"]) == {"changed": pending_count}
    assert tally(apply(held, second).values()) == tally(cards["fleet"])


def links_after(card, *lists):
    return follow(card, lists, "--hold", "100").links


def many_merchants_are_linked(count=53_000):
    """Every purchase vanishes before it posts, and only the names' later words tell them apart."""
    purchases, finals = city_purchases(count), city_finals(count)
    assert links_after("merchants", purchases, [], finals) == list(zip(purchases, finals))


def one_merchant_is_linked(count=26_500):
    """Every hold is a rival for every bill. The other purchases have only their amounts to go by."""
    holds = [entry(1, 100, f"SHELL OIL {n:05}", "pending") for n in range(count)]
    bills = [entry(1, 200_000 + n, "Shell Oil", "posted") for n in range(count)]
    purchases = [entry(3, 50_000 + n, "SHELL", "pending") for n in range(count)]
    finals = [entry(1, 50_000 + n, f"Shell {shop(n)}", "posted") for n in range(count)]
    linked = links_after("fuel", holds + purchases, [], bills + finals)
    assert linked == list(zip(purchases, finals))


def many_corrections(count=50_000):
    """The bank corrects every final entry, so only the one at another merchant may be linked."""
    before = [entry(2, 2000, shop(n), "posted") for n in range(count)]
    after = [entry(2, 2100, shop(n), "posted") for n in range(count + 1)]
    purchases = [entry(3, 2100, shop(n), "pending") for n in range(count - 2_999, count + 1)]
    linked = links_after("corrected", before + purchases, before, after)
    assert linked == [(purchases[-1], after[-1])]


def many_requests(card_count=1_000, app_count=20):
    """Each card is downloaded once, however many apps ask."""
    names = [f"card-{n}" for n in range(card_count)]
    for n, name in enumerate(names):
        cards[name] = [entry(1, n, "Cafe", "posted")] * 3
    bank_requests.clear()
    requests = [{"app": f"app-{n}", "card": name} for n in range(app_count) for name in names]
    answers = ask(requests)
    assert tally({"app": a["app"], "card": a["card"]} for a in answers) == tally(requests)
    assert all(tally(apply({}, a).values()) == tally(cards[a["card"]]) for a in answers)
    assert sorted(bank_requests) == sorted(names)


if __name__ == "__main__":
    start_bank(page_size=500)
    busy_card()
    many_merchants_are_linked()
    one_merchant_is_linked()
    many_corrections()
    many_requests()
