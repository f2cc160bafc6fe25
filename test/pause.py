#!/usr/bin/env python3
"""Runs the built program with --wait-out, and has a real bank refuse it while many cards wait."""
import json
import os
import sys
import threading
import time
from collections import Counter
from http.server import BaseHTTPRequestHandler, ThreadingHTTPServer

sys.dont_write_bytecode = True
from support.worker import ask, new_cards, next_answer, start_with_few_files

bank_is_answering = threading.Event()
arrivals = []


class Bank(BaseHTTPRequestHandler):
    def do_GET(self):
        arrivals.append(self.path)
        bank_is_answering.wait()
        self.send_response(429)
        self.send_header("retry-after", "86400")
        self.send_header("content-length", "0")
        self.end_headers()

    def log_message(self, *_):
        pass


def expect_paused_to_the_end(process, cards):
    began = time.monotonic()
    process.stdin.close()
    answers = [json.loads(line) for line in process.stdout]
    assert process.wait() == 1
    assert Counter(answer["card"] for answer in answers) == Counter(cards)
    for answer in answers:
        assert (answer["status"], answer["problem"]) == ("stale", "the bank asked for a pause")
    print(f"{len(cards)} answers took {time.monotonic() - began:.1f} s")


def whole_line_is_answered(folder, cards):
    arrivals.clear()
    bank_is_answering.clear()
    with start_with_few_files(folder, "--wait-out", "10s", "--downloads", "1") as process:
        ask(process, cards + ["not a card"])
        assert next_answer(process) == ("invalid", None)
        bank_is_answering.set()
        expect_paused_to_the_end(process, cards)
    assert len(arrivals) == 1


def pause_outlasts_a_restart(folder, card):
    arrivals.clear()
    with start_with_few_files(folder, "--wait-out", "10s") as process:
        ask(process, [card])
        expect_paused_to_the_end(process, [card])
    assert not arrivals


if __name__ == "__main__":
    server = ThreadingHTTPServer(("127.0.0.1", int(os.environ["PORT"])), Bank)
    threading.Thread(target=server.serve_forever, daemon=True).start()
    whole_line_is_answered("many-apps", new_cards(1_000) * 20)
    whole_line_is_answered("many-cards", new_cards(50_000))
    pause_outlasts_a_restart("many-cards", "visa")
