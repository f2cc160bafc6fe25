#!/usr/bin/env python3
"""Runs the built program while many cards are waiting for a bank that has stalled."""
import sys
import threading
from collections import Counter
from http.server import ThreadingHTTPServer

sys.dont_write_bytecode = True
from support import demo_bank
from support.worker import ask, new_cards, next_answer, start_with_few_files

bank_is_answering = threading.Event()
downloads = Counter()


def activity(card, _first, _last):
    downloads[card] += 1
    bank_is_answering.wait()
    return []


def fresh_card_does_not_wait(waiting_count):
    with start_with_few_files(f"fresh-{waiting_count}") as process:
        bank_is_answering.set()
        ask(process, ["visa"])
        assert next_answer(process) == ("current", "visa")

        bank_is_answering.clear()
        ask(process, new_cards(waiting_count) + ["visa"])
        assert next_answer(process) == ("current", "visa")


def every_request_is_taken_in(card_count, app_count=3):
    """However long the line is, a bad line is refused at once, and a card's apps share a download."""
    cards = [f"{card}-of-{card_count}" for card in new_cards(card_count)]
    with start_with_few_files(f"shared-{card_count}", "--fresh-for", "0s") as process:
        bank_is_answering.clear()
        ask(process, cards * app_count + ["not a card"])
        assert next_answer(process) == ("invalid", None)

        bank_is_answering.set()
        process.stdin.close()
        answers = Counter(next_answer(process) for _ in cards * app_count)
        assert answers == {("current", card): app_count for card in cards}
        assert process.stdout.read() == "" and process.wait() == 1
        assert all(downloads[card] == 1 for card in cards)


if __name__ == "__main__":
    # A worker that's killed leaves the bank writing to closed connections.
    ThreadingHTTPServer.handle_error = lambda *_: None
    demo_bank.start(activity, page_size=500)
    for count in [1, 100, 500]:
        every_request_is_taken_in(count)
    for count in [0, 1_000, 50_000]:
        fresh_card_does_not_wait(count)
