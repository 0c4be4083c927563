#!/usr/bin/env python3
"""Checks that the built program, $PROGRAM, delivers to an https office that's slow to begin each
handshake. A scene can't show that, since its offices have no TLS.

Usage: busy_office.py [SECONDS]
"""
import json
import os
import ssl
import subprocess
import sys
import threading
import time

sys.dont_write_bytecode = True
sys.path.insert(0, os.path.join(os.path.dirname(__file__), "..", "demo"))
from offices import serve

SECONDS = int(sys.argv[1]) if len(sys.argv) > 1 else 12
PORT = int(os.environ["PORT"])
COMMAND = [os.environ["PROGRAM"], "--config", "offices.json", "--data", "data", "run", "--once"]
ALWAYS = {"days": "mon tue wed thu fri sat sun".split(), "from": "00:00", "until": "00:00"}

subprocess.run(
    "openssl req -x509 -newkey rsa:2048 -nodes -days 2 -keyout key.pem -out cert.pem -subj /CN=office"
    " -addext subjectAltName=IP:127.0.0.1 -addext basicConstraints=CA:FALSE".split(),
    check=True, capture_output=True)
context = ssl.SSLContext(ssl.PROTOCOL_TLS_SERVER)
context.load_cert_chain("cert.pem", "key.pem")

heard = []
server = serve(PORT, lambda _, notice: heard.append(notice["kind"]))


def accept_slowly():
    connection, address = server.socket.accept()
    time.sleep(SECONDS)
    return context.wrap_socket(connection, server_side=True), address


server.get_request = accept_slowly
threading.Thread(target=server.serve_forever, daemon=True).start()

os.makedirs("data/inbox")
with open("offices.json", "w") as file:
    json.dump({"offices": [
        {"name": "waste", "url": f"https://127.0.0.1:{PORT}", "territory": [{"town": "Au"}],
         "fields": ["street"], "hours": {"open": [ALWAYS]}}]}, file)
with open("data/inbox/1.json", "w") as file:
    json.dump({"changes": [
        {"id": "c1", "household": "h1", "date": "2020-01-01", "type": "register",
         "address": {"town": "Au", "postcode": "1", "street": "Weg 1"}}]}, file)

subprocess.run(COMMAND, env=os.environ | {"SSL_CERT_FILE": os.path.abspath("cert.pem")},
               check=True, timeout=120)
assert heard == ["arrival"], heard
