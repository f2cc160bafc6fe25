"""A bank with very busy cards, and an app that follows them through the built program."""
import datetime
import json
import resource
import time
from collections import Counter, namedtuple

from support import demo_bank, worker

cards = {}  # What the bank lists for each card.
bank_requests = []  # The card of each request that it got.

# The pairs of entries, earlier and later, that one answer gives the same id, and that it links.
Pairs = namedtuple("Pairs", ["kept_ids", "links"])


def start_bank(page_size):
    def activity(card, _first, _last):
        bank_requests.append(card)
        return cards.get(card)

    demo_bank.start(activity, page_size)


def entry(days_ago, amount, merchant, status):
    date = datetime.date.today() - datetime.timedelta(days=days_ago)
    return {"date": date.isoformat(), "amount": amount, "merchant": merchant, "status": status}


def ask(requests, *options):
    began = time.monotonic()
    code, answers = worker.run("state", requests, *worker.AMPLE_ALLOWANCE, *options, time_limit=300)
    assert code == 0, f"the worker exited with {code}"
    print(f"{len(requests)} requests took {time.monotonic() - began:.1f} s")
    return answers


def apply(held, answer):
    for change in answer["changes"]:
        assert (change["id"] in held) == (change["type"] != "added"), change
        if change["type"] == "removed":
            del held[change["id"]]
        else:
            held[change["id"]] = change["entry"]
    return held


def tally(entries):
    return Counter(json.dumps(entry, sort_keys=True) for entry in entries)


def shop(number):
    return "".join("bcdfghjklm"[int(digit)] + "o" for digit in reversed(f"{number:05}"))


def city_purchases(count):
    return [entry(3, 2000, f"SQ *CITY {shop(n).upper()}", "pending") for n in range(count)]


def city_finals(count):
    return [entry(1, 2400, f"City {shop(n)} Oakland", "posted") for n in range(count)]


def follow(card, lists, *options):
    """Downloads each list in turn, and returns the last answer's Pairs. None may take long."""
    request = {"app": "penny", "card": card}
    held, last_listed = {}, {}
    for listed in lists:
        cards[card] = listed
        began, computed_before = time.monotonic(), seconds_computed()
        [answer] = ask([request], "--fresh-for", "0s", *options)
        assert time.monotonic() - began < 30, f"{card} was slow"

        # Other cards wait while the worker computes, so that has a tighter limit.
        seconds = seconds_computed() - computed_before
        assert seconds < 10, f"{card} computed for {seconds:.0f} s"

        request["cursor"] = answer["cursor"]
        kept = [(held[c["id"]], c["entry"]) for c in answer["changes"] if c["type"] == "changed"]
        last_listed.update(apply(held, answer))
        assert tally(held.values()) == tally(listed)

    ids = [(link["pending"], link["final"]) for link in answer.get("links", [])]
    return Pairs(kept, [(last_listed[pending], last_listed[final]) for pending, final in ids])


def seconds_computed():
    """By all the workers that have ended."""
    return resource.getrusage(resource.RUSAGE_CHILDREN).ru_utime
