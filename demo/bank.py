"""A stand-in for the bank's old system: python3 demo/bank.py PORT FILE

FILE maps each card to its entries, and is read again for each request. The server stops after ten
minutes.
"""
import json
import sys
import threading
import time
from http.server import BaseHTTPRequestHandler, ThreadingHTTPServer
from pathlib import Path
from urllib.parse import parse_qsl, urlsplit


def start(port, activity, page_size):
    """Serves in the background. activity(card, first, last) lists entries, or returns None."""

    class Handler(BaseHTTPRequestHandler):
        def do_GET(self):
            url = urlsplit(self.path)
            query = dict(parse_qsl(url.query))
            listed = activity(url.path.split("/")[2], query["from"], query["to"])
            if listed is None:
                return self.send_error(404)

            skipped = (int(query["page"]) - 1) * page_size
            page = {"total": len(listed), "entries": listed[skipped : skipped + page_size]}
            body = json.dumps(page).encode()
            self.send_response(200)
            self.send_header("content-length", str(len(body)))
            self.end_headers()
            self.wfile.write(body)

        def log_message(self, *_):
            pass

    server = ThreadingHTTPServer(("127.0.0.1", port), Handler)
    threading.Thread(target=server.serve_forever, daemon=True).start()


def activity_in_file(card, first, last):
    entries = json.loads(Path(sys.argv[2]).read_text()).get(card)
    return entries and [entry for entry in entries if first <= entry["date"] <= last]


if __name__ == "__main__":
    start(int(sys.argv[1]), activity_in_file, page_size=2)
    time.sleep(600)
