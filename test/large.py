#!/usr/bin/env python3
"""Runs the built program, over real HTTP, on very busy cards and on many requests at once."""
import datetime
import json
import os
import sys
import time
from collections import Counter
from pathlib import Path

sys.dont_write_bytecode = True
sys.path.insert(0, str(Path(__file__).resolve().parent.parent / "demo"))
import bank
from support import worker

cards = {}
bank_requests = []


def activity(card, _first, _last):
    bank_requests.append(card)
    return cards.get(card)


def entry(days_ago, amount, merchant, status):
    date = datetime.date.today() - datetime.timedelta(days=days_ago)
    return {"date": date.isoformat(), "amount": amount, "merchant": merchant, "status": status}


def ask(requests, *options):
    began = time.monotonic()
    code, answers = worker.run("state", requests, *worker.AMPLE_ALLOWANCE, *options, time_limit=300)
    assert code == 0, f"the worker exited with {code}"
    print(f"{len(requests)} requests took {time.monotonic() - began:.1f} s")
    return answers


def apply(held, answer):
    for change in answer["changes"]:
        assert (change["id"] in held) == (change["type"] != "added"), change
        if change["type"] == "removed":
            del held[change["id"]]
        else:
            held[change["id"]] = change["entry"]
    return held


def tally(entries):
    return Counter(json.dumps(entry, sort_keys=True) for entry in entries)


def shop(number):
    return "".join("bcdfghjklm"[int(digit)] + "o" for digit in reversed(f"{number:05}"))


def busy_card(pending_count=3_000, posted_count=50_000):
    """Every pending purchase posts at once, with a tip and a longer name."""
    settled = [entry(n % 10, 450, "Cafe", "posted") for n in range(posted_count)]
    cards["fleet"] = settled + [
        entry(3, 2000, f"SQ *{shop(n).upper()}", "pending") for n in range(pending_count)
    ]
    [first] = ask([{"app": "penny", "card": "fleet"}])
    held = apply({}, first)
    assert tally(held.values()) == tally(cards["fleet"])

    cards["fleet"] = settled + [
        entry(1, 2400, f"{shop(n)} Oakland", "posted") for n in range(pending_count)
    ]
    request = {"app": "penny", "card": "fleet", "cursor": first["cursor"]}
    [second] = ask([request], "--fresh-for", "0s")
    assert Counter(change["type"] for change in second["changes"]) == {"changed": pending_count}
    assert tally(apply(held, second).values()) == tally(cards["fleet"])


def follow(card, *lists):
    """Downloads each list in turn, and returns the entries that the last answer links."""
    request = {"app": "penny", "card": card}
    held, seen = {}, {}
    for listed in lists:
        cards[card] = listed
        began = time.monotonic()
        [answer] = ask([request], "--fresh-for", "0s", "--hold", "100")
        assert time.monotonic() - began < 30, f"{card} was slow"
        request["cursor"] = answer["cursor"]
        seen.update(apply(held, answer))
        assert tally(held.values()) == tally(listed)
    return [(seen[link["pending"]], seen[link["final"]]) for link in answer.get("links", [])]


def many_merchants(count=53_000):
    """Every purchase vanishes before it posts, and only the names' later words tell them apart."""
    purchases = [entry(3, 2000, f"SQ *CITY {shop(n).upper()}", "pending") for n in range(count)]
    finals = [entry(1, 2400, f"City {shop(n)} Oakland", "posted") for n in range(count)]
    assert follow("merchants", purchases, [], finals) == list(zip(purchases, finals))


def one_merchant(count=26_500):
    """Every hold is a rival for every bill. The other purchases have only their amounts to go by."""
    holds = [entry(1, 100, f"SHELL OIL {n:05}", "pending") for n in range(count)]
    bills = [entry(1, 200_000 + n, "Shell Oil", "posted") for n in range(count)]
    purchases = [entry(3, 50_000 + n, "SHELL", "pending") for n in range(count)]
    finals = [entry(1, 50_000 + n, f"Shell {shop(n)}", "posted") for n in range(count)]
    assert follow("fuel", holds + purchases, [], bills + finals) == list(zip(purchases, finals))


def many_corrections(count=50_000):
    """The bank corrects every final entry, so only the one at another merchant may be linked."""
    before = [entry(2, 2000, shop(n), "posted") for n in range(count)]
    after = [entry(2, 2100, shop(n), "posted") for n in range(count + 1)]
    purchases = [entry(3, 2100, shop(n), "pending") for n in range(count - 2_999, count + 1)]
    linked = follow("corrected", before + purchases, before, after)
    assert linked == [(purchases[-1], after[-1])]


def many_requests(card_count=1_000, app_count=20):
    """Each card is downloaded once, however many apps ask."""
    names = [f"card-{n}" for n in range(card_count)]
    for n, name in enumerate(names):
        cards[name] = [entry(1, n, "Cafe", "posted")] * 3
    bank_requests.clear()
    requests = [{"app": f"app-{n}", "card": name} for n in range(app_count) for name in names]
    answers = ask(requests)
    assert tally({"app": a["app"], "card": a["card"]} for a in answers) == tally(requests)
    assert all(tally(apply({}, a).values()) == tally(cards[a["card"]]) for a in answers)
    assert sorted(bank_requests) == sorted(names)


if __name__ == "__main__":
    bank.start(int(os.environ["PORT"]), activity, page_size=500)
    busy_card()
    many_merchants()
    one_merchant()
    many_corrections()
    many_requests()
