#!/usr/bin/env python3
"""Has a real bank send pages in each way that HTTP allows, over http and https."""
import datetime
import json
import os
import shutil
import ssl
import subprocess
import sys
import threading
from collections import Counter
from http.server import BaseHTTPRequestHandler, ThreadingHTTPServer
from pathlib import Path

sys.dont_write_bytecode = True
from support import worker

TODAY = datetime.date.today().isoformat()
ENTRY = {"date": TODAY, "amount": 450, "merchant": "Café", "status": "posted"}
PAGE = json.dumps({"total": 1, "entries": [ENTRY]}, ensure_ascii=False).encode()

planned = {}  # The bytes of each response to each card, which have to be asked for in turn.
asked = Counter()


def responses(body):
    """With a length, in chunks, and with nothing but the closed connection to mark its end."""
    head = b"HTTP/1.1 200 OK\r\nconnection: close\r\n"
    return [
        head + b"content-length: %d\r\n\r\n%s" % (len(body), body),
        head + b"transfer-encoding: chunked\r\n\r\n%x\r\n%s\r\n0\r\n\r\n" % (len(body), body),
        b"HTTP/1.0 200 OK\r\n\r\n" + body,
    ]


class Bank(BaseHTTPRequestHandler):
    def do_GET(self):
        card = self.path.split("/")[2]
        asked[card] += 1
        self.wfile.write(planned[card][asked[card] - 1])

    def log_message(self, *_):
        pass


def start_bank(scheme):
    ThreadingHTTPServer.request_queue_size = 256
    server = ThreadingHTTPServer(("127.0.0.1", 0), Bank)
    if scheme == "https":
        make_certificate("ca", "-addext", "basicConstraints=critical,CA:TRUE")
        make_certificate(
            "bank", "-CA", "ca.pem", "-CAkey", "ca.key",
            "-addext", "basicConstraints=CA:FALSE", "-addext", "subjectAltName=IP:127.0.0.1",
        )
        context = ssl.SSLContext(ssl.PROTOCOL_TLS_SERVER)
        context.load_cert_chain("bank.pem", "bank.key")
        server.socket = context.wrap_socket(server.socket, server_side=True)
    threading.Thread(target=server.serve_forever, daemon=True).start()
    return f"{scheme}://127.0.0.1:{server.server_port}"


def make_certificate(name, *options):
    command = ["openssl", "req", "-x509", "-newkey", "rsa:2048", "-nodes", "-subj", f"/CN={name}"]
    files = ["-config", os.devnull, "-keyout", f"{name}.key", "-out", f"{name}.pem"]
    subprocess.run([*command, *files, *options], check=True, capture_output=True)


def download(url, plans):
    """Asks for a card for each plan, which has to be used up exactly, and returns the answers."""
    cards = {f"card-{len(planned) + n}": plan for n, plan in enumerate(plans)}
    planned.update(cards)
    _, answers = worker.run(
        "state",
        worker.requests_for(cards),
        *worker.AMPLE_ALLOWANCE,
        "--downloads", "200",
        env={"BANK_URL": url, "SSL_CERT_FILE": os.path.abspath("ca.pem")},
        time_limit=120,
    )
    assert len(answers) == len(cards), answers
    for answer in answers:
        plan = cards[answer["card"]]
        assert asked[answer["card"]] == len(plan), (url, plan[0], asked[answer["card"]], answer)
    return answers


def page_arrives_wherever_it_first_broke_off(url):
    plans = [[whole] for whole in responses(PAGE)]
    plans += [[whole[:size], whole] for whole in responses(PAGE) for size in range(len(whole))]
    for answer in download(url, plans):
        assert answer["status"] == "current", answer
        assert answer["changes"] == [{"type": "added", "id": 1, "entry": ENTRY}], answer


def whole_page_that_makes_no_sense_is_not_asked_for_again(url):
    for answer in download(url, [[whole] for whole in responses(b'{"error":"closed"}')]):
        assert answer["status"] == "stale" and answer["changes"] == [], answer


if __name__ == "__main__":
    if not shutil.which("openssl"):
        Path(os.environ["SKIP_FILE"]).write_text("openssl is needed to make the bank's certificate")
        sys.exit()

    for url in [start_bank("http"), start_bank("https")]:
        page_arrives_wherever_it_first_broke_off(url)
        whole_page_that_makes_no_sense_is_not_asked_for_again(url)
