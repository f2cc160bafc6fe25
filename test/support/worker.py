"""Starts the built program, and plays the apps that ask it."""
import json
import os
import resource
import subprocess
import threading
from contextlib import contextmanager

AMPLE_ALLOWANCE = ("--requests", "100000", "--per", "1s")


@contextmanager
def start(folder, *options, env=None, time_limit=60, open_files=None):
    """Starts a worker, which is killed when the block ends or after time_limit seconds.

    It calls the bank at URL, unless env has another BANK_URL.
    """

    def limit_open_files():
        resource.setrlimit(resource.RLIMIT_NOFILE, (open_files, open_files))

    bank_settings = {"BANK_URL": os.environ["URL"], "BANK_TOKEN": "placeholder-token"}
    process = subprocess.Popen(
        [os.environ["PROGRAM"], folder, *options],
        env={**os.environ, **bank_settings, **(env or {})},
        stdin=subprocess.PIPE,
        stdout=subprocess.PIPE,
        text=True,
        preexec_fn=limit_open_files if open_files else None,
    )
    watchdog = threading.Timer(time_limit, process.kill)
    watchdog.start()
    try:
        yield process
    finally:
        watchdog.cancel()
        process.kill()
        process.wait()


def start_with_few_files(folder, *options):
    """A usual limit on open files also limits a worker's tasks."""
    return start(folder, *AMPLE_ALLOWANCE, *options, open_files=256)


def run(folder, requests, *options, **settings):
    """Runs a worker to the end of these requests, and returns its exit code and its answers."""
    with start(folder, *options, **settings) as process:
        output, _ = process.communicate(as_lines(requests))
    assert process.returncode >= 0, "the worker was killed"
    return process.returncode, [json.loads(line) for line in output.splitlines()]


def ask(process, cards):
    process.stdin.write(as_lines(requests_for(cards)))
    process.stdin.flush()


def next_answer(process):
    """Returns just its status and its card."""
    line = process.stdout.readline()
    assert line, "the worker gave no answer"
    answer = json.loads(line)
    return answer["status"], answer.get("card")


def requests_for(cards):
    return [{"app": "penny", "card": card} for card in cards]


def new_cards(count):
    return [f"card-{n}" for n in range(count)]


def as_lines(requests):
    return "".join(json.dumps(request) + "\n" for request in requests)
