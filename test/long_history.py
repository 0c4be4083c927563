#!/usr/bin/env python3
"""Gives the built program, $PROGRAM, a household that moves every day, and retracts parts of its
history. Offices with and without periods have to hear rightly whether that's a correction, and in
good time.

Usage: long_history.py [MOVES]
"""
import json
import os
import subprocess
import sys
import threading
import time
from datetime import date, timedelta

sys.dont_write_bytecode = True
sys.path.insert(0, os.path.join(os.path.dirname(__file__), "..", "demo"))
from offices import serve

MOVES = int(sys.argv[1]) if len(sys.argv) > 1 else 20_000
PORT = int(os.environ["PORT"])
COMMAND = [os.environ["PROGRAM"], "--config", "offices.json", "--data", "data", "run", "--once"]
ALWAYS = {"days": "mon tue wed thu fri sat sun".split(), "from": "00:00", "until": "00:00"}
FIRST_DAY = date(2020, 1, 1) - timedelta(days=2 * MOVES)

heard = []


def changes(prefix, days, street="Weg"):
    """The household registers on day 0, and moves on the others."""
    return [{"id": f"{prefix}{day}", "household": "h1", "type": "move" if day else "register",
             "date": str(FIRST_DAY + timedelta(days=day)),
             "address": {"town": "Au", "postcode": "00101", "street": f"{street} {day}"}}
            for day in days]


def is_correction(title, reported, retracted):
    batch = {"changes": reported, "retractions": [change["id"] for change in retracted]}
    with open("data/inbox/batch.json", "w") as file:
        json.dump(batch, file)
    heard.clear()
    start = time.monotonic()
    subprocess.run(COMMAND, check=True, capture_output=True, timeout=30)
    print(f"{title}: {time.monotonic() - start:.1f} s", flush=True)
    assert heard in ([False, False], [True, True]), title
    return heard[0]


server = serve(PORT, lambda _, notice: heard.append(notice["correction"]))
threading.Thread(target=server.serve_forever, daemon=True).start()
os.makedirs("data/inbox")
school = {"name": "school", "url": f"http://127.0.0.1:{PORT}", "territory": [{"town": "Au"}],
          "fields": ["street"], "hours": {"open": [ALWAYS]}}
waste = school | {"name": "waste", "periods_from": str(FIRST_DAY)}
with open("offices.json", "w") as file:
    json.dump({"offices": [school, waste]}, file)

first, second, third = (changes(prefix, range(MOVES)) for prefix in "abc")
late = changes("late", [MOVES], "Gasse")
wrong = changes("wrong", [MOVES])
news = changes("news", range(MOVES + 1, 2 * MOVES))
assert not is_correction("reported", first, [])
assert not is_correction("all reported again, and then news", second + late, first)
assert is_correction("all but the last reported again", third + wrong, second + late)
assert is_correction("one retracted, and much news", news, wrong)
