"""The setup that the scripts share. Each starts in an empty folder, with the built program in $PROGRAM
and a free port in $PORT.
"""
import json
import os
import sys
import threading

sys.path.insert(0, os.path.join(os.path.dirname(__file__), "..", "demo"))
from offices import serve

PORT = int(os.environ["PORT"])
COMMAND = [os.environ["PROGRAM"], "--config", "offices.json", "--data", "data"]
RUN_ONCE = COMMAND + ["run", "--once"]


def offices_server(take):
    """Returns a server that calls take(office, notice) once for each notice."""
    return serve(PORT, take)


def start(server):
    threading.Thread(target=server.serve_forever, daemon=True).start()


def office_config(name, town="Au", fields=("street",), scheme="http"):
    """An office that's always open, at $PORT."""
    always = {"days": "mon tue wed thu fri sat sun".split(), "from": "00:00", "until": "00:00"}
    return {"name": name, "url": f"{scheme}://127.0.0.1:{PORT}", "territory": [{"town": town}],
            "fields": fields, "hours": {"open": [always]}}


def configure(offices):
    with open("offices.json", "w") as file:
        json.dump({"offices": offices}, file)


def newcomers(count):
    """The registrations of that many households in Au."""
    return [{"id": f"c{n}", "household": f"h{n}", "date": "2020-01-01", "type": "register",
             "address": {"town": "Au", "postcode": "1", "street": "Weg 1"}} for n in range(count)]


def submit(name, batch):
    os.makedirs("data/inbox", exist_ok=True)
    with open("batch", "w") as file:
        json.dump(batch, file)
    os.rename("batch", f"data/inbox/{name}.json")
