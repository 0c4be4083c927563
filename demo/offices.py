#!/usr/bin/env python3
"""Stands in for any number of offices, and prints each notice that one of them takes.

Usage: offices.py PORT
"""
import json
import sys
import threading
from collections import defaultdict
from http.server import BaseHTTPRequestHandler, ThreadingHTTPServer


def serve(port, take):
    """Returns a server that calls take(office, notice) once for each notice."""
    receipts = defaultdict(dict)  # For each office, the receipt for each number.
    lock = threading.Lock()

    class Handler(BaseHTTPRequestHandler):
        def do_POST(self):
            body = json.loads(self.rfile.read(int(self.headers["content-length"])))
            office, number = body["office"], body["number"]

            # Only the first body with a number counts, even if it has no notices.
            with lock:
                if number not in receipts[office]:
                    receipts[office][number] = {"number": number, "notices": len(body["notices"]),
                                                "stamp": body.get("stamp")}
                    for notice in body["notices"]:
                        take(office, notice)
                receipt = json.dumps(receipts[office][number])

            self.send_response(200)
            self.send_header("content-length", str(len(receipt)))
            self.end_headers()
            self.wfile.write(receipt.encode())

        def log_message(self, *_):
            pass

    ThreadingHTTPServer.request_queue_size = 128
    return ThreadingHTTPServer(("127.0.0.1", port), Handler)


def describe(fields):
    return ", ".join(f"{name}={value}" for name, value in fields.items())


def show(office, notice):
    kind = ("correcting " if notice["correction"] else "") + notice["kind"]
    fields = describe(notice.get("fields", {}))
    print(f"{office}: {kind} of {notice['household']} {fields}".strip())
    if "previous" in notice:
        print(f"{office}:   replaces {describe(notice['previous'])}")
    for period in notice.get("periods", []):
        days = f"{period['from']} through {period.get('through', 'today')}"
        print(f"{office}:   {days} {describe(period['fields'])}")
    if "differs_from" in notice:
        print(f"{office}:   bill again from {notice['differs_from']}")
    sys.stdout.flush()


if __name__ == "__main__":
    serve(int(sys.argv[1]), show).serve_forever()
