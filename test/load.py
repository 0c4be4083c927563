#!/usr/bin/env python3
"""Feeds the built program, $PROGRAM, the registry of ten towns with three offices each, and kills it
while it delivers. Every office has to end up with the view that's worked out here. The waste offices
have periods, and the offices of every second town have with_previous.

Usage: load.py [HOUSEHOLDS]
"""
import json
import random
import subprocess
import sys
import time

from harness import COMMAND, RUN_ONCE, configure, office_config, offices_server, start, submit

HOUSEHOLDS = int(sys.argv[1]) if len(sys.argv) > 1 else 50_000
TOWNS = [f"town{n}" for n in range(10)]
FIELDS = {"waste": ["street", "members"], "school": ["name", "street", "children"],
          "tax": ["name", "town", "religion"]}
WITH_PREVIOUS = {f"{kind}-{town}" for kind in FIELDS for town in TOWNS[::2]}

rng = random.Random(1)
holdings = {f"{kind}-{town}": {} for kind in FIELDS for town in TOWNS}
lists = {office: {} for office in holdings}
mistakes = []
notice_count = 0


def take(office, notice):
    global notice_count
    notice_count += 1
    held, household, fields = holdings[office], notice["household"], notice.get("fields")
    periods = notice.get("periods", [])
    old_fields, old_periods = held.pop(household, None), lists[office].pop(household, [])
    previous = old_fields if office in WITH_PREVIOUS and fields != old_fields else None
    if ((fields, periods) == (old_fields, old_periods)
            or (notice["kind"] == "history") != (fields == old_fields)
            or notice.get("previous") != previous
            or ("periods" in notice) != office.startswith("waste")
            or not set(fields or []) <= set(FIELDS[office.split("-")[0]])):
        mistakes.append((office, notice))
    if fields is not None:
        held[household] = fields
    if periods:
        lists[office][household] = periods


def address():
    return {"town": rng.choice(TOWNS), "postcode": "00101", "street": f"Weg {rng.randrange(999)}"}


def timed(*arguments):
    began = time.monotonic()
    output = subprocess.run(COMMAND + list(arguments), check=True, capture_output=True, timeout=600)
    print(f"{' '.join(arguments)}: {time.monotonic() - began:.1f} s")
    return output.stdout.decode()


def kill_while_delivering():
    worker = subprocess.Popen(RUN_ONCE, stderr=subprocess.DEVNULL)
    goal = notice_count + HOUSEHOLDS // 4
    while notice_count < goal and worker.poll() is None:
        time.sleep(0.005)
    worker.kill()
    worker.wait()


def expected_view(office, registry):
    kind, town = office.split("-")
    return {household: {name: fields[name] for name in FIELDS[kind]}
            for household, fields in registry.items() if fields["town"] == town}


def expected_periods(before, after):
    """Takes the office's view of a household before the day of the moves, and after."""
    if before == after:
        return [{"from": "2020-07-01", "fields": after}]
    periods = [{"from": "2020-07-01", "through": "2020-12-31", "fields": before},
               {"from": "2021-01-01", "fields": after}]
    return [period for period in periods if period["fields"]]


start(offices_server(take))
configure([office_config(f"{kind}-{town}", town, fields)
           | ({"periods_from": "2020-07-01"} if kind == "waste" else {})
           | ({"with_previous": True} if f"{kind}-{town}" in WITH_PREVIOUS else {})
           for kind, fields in FIELDS.items() for town in TOWNS])

ids = [f"h{n}" for n in range(HOUSEHOLDS)]
registrations = [
    {"id": f"r-{id}", "household": id, "date": "2020-01-01", "type": "register", "address": address(),
     "details": {"name": f"Familie {id}", "members": "3", "children": "1", "religion": "ev"}}
    for id in ids]
moves = [{"id": f"m-{id}", "household": id, "date": rng.choice(["2021-01-01", "2999-01-01"]),
          "type": "move", "address": address()} for id in ids]
retracted = {move["id"] for move in moves[::3]}

submit("1", {"changes": registrations})
timed("run", "--once")
submit("2", {"changes": moves})
kill_while_delivering()
submit("3", {"retractions": sorted(retracted)})
kill_while_delivering()
timed("run", "--once")

registry = {change["household"]: change["address"] | change["details"] for change in registrations}
unmoved = {household: dict(fields) for household, fields in registry.items()}
for move in moves:
    if move["date"] == "2021-01-01" and move["id"] not in retracted:
        registry[move["household"]] |= move["address"]

assert not mistakes, mistakes[:3]
for office, held in holdings.items():
    assert held == expected_view(office, registry), office

for office in (f"waste-{town}" for town in TOWNS):
    before, after = expected_view(office, unmoved), holdings[office]
    assert lists[office] == {household: expected_periods(before.get(household), after.get(household))
                             for household in before | after}, office

rows = [json.loads(line) for line in timed("view", "tax-town0").splitlines()]
assert {row["household"]: row["fields"] for row in rows} == holdings["tax-town0"]
assert timed("status").count(", 0 behind") == len(holdings)
print(f"{notice_count} notices")
