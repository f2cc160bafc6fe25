#!/usr/bin/env python3
"""Runs the built program while many cards are waiting for a bank that has stalled."""
import json
import os
import resource
import subprocess
import sys
import threading
from collections import Counter
from contextlib import contextmanager
from pathlib import Path

sys.dont_write_bytecode = True
sys.path.insert(0, str(Path(__file__).resolve().parent.parent / "demo"))
import bank

bank_is_answering = threading.Event()
downloads = Counter()


def activity(card, _first, _last):
    downloads[card] += 1
    bank_is_answering.wait()
    return []


@contextmanager
def worker(folder, *options):
    """Starts a worker with a usual limit on open files, which also limits its tasks."""
    process = subprocess.Popen(
        [os.environ["PROGRAM"], folder, "--requests", "100000", "--per", "1s", *options],
        env={**os.environ, "BANK_URL": os.environ["URL"], "BANK_TOKEN": "placeholder-token"},
        stdin=subprocess.PIPE,
        stdout=subprocess.PIPE,
        text=True,
        preexec_fn=lambda: resource.setrlimit(resource.RLIMIT_NOFILE, (256, 256)),
    )
    watchdog = threading.Timer(60, process.kill)
    watchdog.start()
    try:
        yield process
    finally:
        watchdog.cancel()
        process.kill()
        process.wait()


def ask(process, cards):
    process.stdin.write("".join(json.dumps({"app": "penny", "card": c}) + "\n" for c in cards))
    process.stdin.flush()


def next_answer(process):
    line = process.stdout.readline()
    assert line, "the worker gave no answer"
    answer = json.loads(line)
    return answer["status"], answer.get("card")


def new_cards(count):
    return [f"card-{n}" for n in range(count)]


def fresh_card_does_not_wait(waiting_count):
    with worker(f"fresh-{waiting_count}") as process:
        bank_is_answering.set()
        ask(process, ["visa"])
        assert next_answer(process) == ("current", "visa")

        bank_is_answering.clear()
        ask(process, new_cards(waiting_count) + ["visa"])
        assert next_answer(process) == ("current", "visa")


def every_request_is_taken_in(card_count, app_count=3):
    """However long the line is, a bad line is refused at once, and a card's apps share a download."""
    cards = [f"{card}-of-{card_count}" for card in new_cards(card_count)]
    with worker(f"shared-{card_count}", "--fresh-for", "0s") as process:
        bank_is_answering.clear()
        ask(process, cards * app_count + ["not a card"])
        assert next_answer(process) == ("invalid", None)

        bank_is_answering.set()
        process.stdin.close()
        answers = Counter(next_answer(process) for _ in cards * app_count)
        assert answers == {("current", card): app_count for card in cards}
        assert process.stdout.read() == "" and process.wait() == 1
        assert all(downloads[card] == 1 for card in cards)


if __name__ == "__main__":
    # A worker that's killed leaves the bank writing to closed connections.
    bank.ThreadingHTTPServer.handle_error = lambda *_: None
    bank.start(int(os.environ["PORT"]), activity, page_size=500)
    for count in [1, 100, 500]:
        every_request_is_taken_in(count)
    for count in [0, 1_000, 50_000]:
        fresh_card_does_not_wait(count)
