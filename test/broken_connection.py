#!/usr/bin/env python3
"""Checks that the built program, $PROGRAM, doesn't send a delivery again when a connection that it
has used before breaks. A scene can't show that, since its offices get a new one for each call.
"""
import json
import subprocess
import time
from http.server import BaseHTTPRequestHandler, ThreadingHTTPServer

from harness import PORT, RUN_ONCE, configure, newcomers, office_config, start, submit

calls = []  # The number of each, and how many notices it had.


class Office(BaseHTTPRequestHandler):
    protocol_version = "HTTP/1.1"  # This keeps a connection open for the next call.

    def do_POST(self):
        body = json.loads(self.rfile.read(int(self.headers["content-length"])))
        number, count = body["number"], len(body["notices"])
        calls.append((number, count))

        # The second call breaks before the office has stored anything.
        if len(calls) == 2:
            self.close_connection = True
            return

        receipt = json.dumps({"number": number, "notices": count}).encode()
        self.send_response(200)
        self.send_header("content-length", str(len(receipt)))
        self.end_headers()
        self.wfile.write(receipt)

        # After the recall, it hangs up without warning. That mustn't cost the next delivery.
        if count == 0:
            time.sleep(0.2)
            self.close_connection = True

    def log_message(self, *_):
        pass


start(ThreadingHTTPServer(("127.0.0.1", PORT), Office))
configure([office_config("waste")])

# These take two deliveries, one straight after the other.
submit("1", {"changes": newcomers(501)})

exit_codes = [subprocess.run(RUN_ONCE, timeout=120).returncode for _ in range(2)]
assert calls == [(1, 500), (2, 1), (2, 0), (3, 1)], calls
assert exit_codes == [3, 0], exit_codes
