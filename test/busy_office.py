#!/usr/bin/env python3
"""Checks that the built program, $PROGRAM, delivers to an https office that's slow to begin each
handshake. A scene can't show that, since its offices have no TLS.

Usage: busy_office.py [SECONDS]
"""
import os
import ssl
import subprocess
import sys
import time

from harness import RUN_ONCE, configure, newcomers, office_config, offices_server, start, submit

SECONDS = int(sys.argv[1]) if len(sys.argv) > 1 else 12

subprocess.run(
    "openssl req -x509 -newkey rsa:2048 -nodes -days 2 -keyout key.pem -out cert.pem -subj /CN=office"
    " -addext subjectAltName=IP:127.0.0.1 -addext basicConstraints=CA:FALSE".split(),
    check=True, capture_output=True)
context = ssl.SSLContext(ssl.PROTOCOL_TLS_SERVER)
context.load_cert_chain("cert.pem", "key.pem")

heard = []
server = offices_server(lambda _, notice: heard.append(notice["kind"]))


def accept_slowly():
    connection, address = server.socket.accept()
    time.sleep(SECONDS)
    return context.wrap_socket(connection, server_side=True), address


server.get_request = accept_slowly
start(server)

configure([office_config("waste", scheme="https")])
submit("1", {"changes": newcomers(1)})

subprocess.run(RUN_ONCE, env=os.environ | {"SSL_CERT_FILE": os.path.abspath("cert.pem")},
               check=True, timeout=120)
assert heard == ["arrival"], heard
