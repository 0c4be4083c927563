#!/usr/bin/env python3
"""Gives the built program, $PROGRAM, a household that moves every day, and retracts parts of its
history. Offices with and without periods have to hear rightly whether that's a correction, and in
good time.

Usage: long_history.py [MOVES]
"""
import subprocess
import sys
import time
from datetime import date, timedelta

from harness import RUN_ONCE, configure, office_config, offices_server, start, submit

MOVES = int(sys.argv[1]) if len(sys.argv) > 1 else 20_000
FIRST_DAY = date(2020, 1, 1) - timedelta(days=2 * MOVES)

heard = []


def changes(prefix, days, street="Weg"):
    """The household registers on day 0, and moves on the others."""
    return [{"id": f"{prefix}{day}", "household": "h1", "type": "move" if day else "register",
             "date": str(FIRST_DAY + timedelta(days=day)),
             "address": {"town": "Au", "postcode": "00101", "street": f"{street} {day}"}}
            for day in days]


def is_correction(title, reported, retracted):
    submit("batch", {"changes": reported, "retractions": [change["id"] for change in retracted]})
    heard.clear()
    began = time.monotonic()
    subprocess.run(RUN_ONCE, check=True, capture_output=True, timeout=30)
    print(f"{title}: {time.monotonic() - began:.1f} s", flush=True)
    assert heard in ([False, False], [True, True]), title
    return heard[0]


start(offices_server(lambda _, notice: heard.append(notice["correction"])))
configure([office_config("school"), office_config("waste") | {"periods_from": str(FIRST_DAY)}])

first, second, third = (changes(prefix, range(MOVES)) for prefix in "abc")
late = changes("late", [MOVES], "Gasse")
wrong = changes("wrong", [MOVES])
news = changes("news", range(MOVES + 1, 2 * MOVES))
assert not is_correction("reported", first, [])
assert not is_correction("all reported again, and then news", second + late, first)
assert is_correction("all but the last reported again", third + wrong, second + late)
assert is_correction("one retracted, and much news", news, wrong)
