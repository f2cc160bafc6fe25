#!/usr/bin/env python3
"""Counts the built program's requests at a bank that keeps its connections open, and breaks them.

The fake bank of src/scenes doesn't show what the HTTP client does then.
"""
import os
import sys
import threading
import time
from http.server import BaseHTTPRequestHandler, ThreadingHTTPServer

sys.dont_write_bytecode = True
from support import worker

EMPTY_LIST = b'{"total":0,"entries":[]}'
planned = []  # What the bank does with its next requests. After those, it sends an empty list.
arrivals = []


class Bank(BaseHTTPRequestHandler):
    protocol_version = "HTTP/1.1"

    def do_GET(self):
        arrivals.append(time.monotonic())
        (planned.pop(0) if planned else Bank.empty_list)(self)

    def reply(self, status, body, cut_short=False, retry_after=None):
        self.send_response(status)
        self.send_header("content-length", str(len(body) + (100 if cut_short else 0)))
        if retry_after:
            self.send_header("retry-after", str(retry_after))
        self.end_headers()
        self.wfile.write(body)
        self.close_connection = cut_short

    def empty_list(self):
        self.reply(200, EMPTY_LIST)

    def hang_up(self):
        self.close_connection = True

    def log_message(self, *_):
        pass


def ask(folder, cards, plan, *options):
    """Runs the worker, which has to answer for each card, and returns when its requests came."""
    planned[:] = plan
    arrivals.clear()
    code, answers = worker.run(folder, worker.requests_for(cards), "--downloads", "1", *options)
    assert code == 0 and len(answers) == len(cards), (code, answers)
    return list(arrivals)


def dropped_request_needs_another_turn():
    plan = [Bank.empty_list, Bank.hang_up]
    first, _, third = ask("dropped", ["a", "b"], plan, "--requests", "2", "--per", "3s")
    assert third - first >= 2, f"a third request came after {third - first:.2f} s"


def refusal_that_breaks_off_still_pauses(status):
    plan = [lambda bank: bank.reply(status, b"slow down", cut_short=True, retry_after=3)]
    first, second = ask(f"refused-{status}", ["a"], plan)
    assert second - first >= 3, f"a pause of 3 s lasted {second - first:.2f} s"


def page_that_breaks_off_is_asked_for_again():
    plan = [lambda bank: bank.reply(200, EMPTY_LIST, cut_short=True)]
    assert len(ask("broken", ["a"], plan)) == 2


if __name__ == "__main__":
    server = ThreadingHTTPServer(("127.0.0.1", int(os.environ["PORT"])), Bank)
    threading.Thread(target=server.serve_forever, daemon=True).start()
    dropped_request_needs_another_turn()
    refusal_that_breaks_off_still_pauses(429)
    refusal_that_breaks_off_still_pauses(503)
    page_that_breaks_off_is_asked_for_again()
