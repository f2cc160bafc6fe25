#!/usr/bin/env python3
"""Runs the built program while many cards are waiting for a bank that has stalled."""
import json
import os
import resource
import subprocess
import sys
import threading
from contextlib import contextmanager
from pathlib import Path

sys.dont_write_bytecode = True
sys.path.insert(0, str(Path(__file__).resolve().parent.parent / "demo"))
import bank

bank_is_answering = threading.Event()


def activity(_card, _first, _last):
    bank_is_answering.wait()
    return []


@contextmanager
def worker(folder, *options):
    """Starts a worker with a usual limit on open files, which also limits its tasks."""
    process = subprocess.Popen(
        [os.environ["PROGRAM"], folder, "--requests", "100000", "--per", "1s", *options],
        env={**os.environ, "BANK_URL": os.environ["URL"], "BANK_TOKEN": "placeholder-token"},
        stdin=subprocess.PIPE,
        stdout=subprocess.PIPE,
        text=True,
        preexec_fn=lambda: resource.setrlimit(resource.RLIMIT_NOFILE, (256, 256)),
    )
    watchdog = threading.Timer(60, process.kill)
    watchdog.start()
    try:
        yield process
    finally:
        watchdog.cancel()
        process.kill()
        process.wait()


def ask(process, cards):
    process.stdin.write("".join(json.dumps({"app": "penny", "card": c}) + "\n" for c in cards))
    process.stdin.flush()


def next_answer(process):
    line = process.stdout.readline()
    assert line, "the worker gave no answer"
    answer = json.loads(line)
    return answer["status"], answer.get("card")


def new_cards(count):
    return [f"card-{n}" for n in range(count)]


def fresh_card_does_not_wait(waiting_count):
    with worker(f"fresh-{waiting_count}") as process:
        bank_is_answering.set()
        ask(process, ["visa"])
        assert next_answer(process) == ("current", "visa")

        bank_is_answering.clear()
        ask(process, new_cards(waiting_count) + ["visa"])
        assert next_answer(process) == ("current", "visa")


if __name__ == "__main__":
    bank.start(int(os.environ["PORT"]), activity, page_size=500)
    fresh_card_does_not_wait(1_000)
