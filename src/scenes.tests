// Sets up the real program on a simulated machine, where it's Monday 1 March 2027, 10:00 in
// Germany.
import json
import server/scenarios { CommandResult, peer_address, run_command, write_file }
import ./changes { Batch, Change }

pub const options = "--config offices.json --data data"

fn office(name: Str, towns: Str, fields: Str, hours: Str) -> Text {
  """
    \{"name": "{name}", "url": "{peer_address(name)}", "territory": {towns}, "fields": {fields},
     "hours": \{"open": [{hours}]}}
    """
}

// Au and Berg each have a waste office that's always open. They share a tax office, which is open
// on Monday and Wednesday mornings.
pub fn config_text() -> Text {
  always = """
    \{"days": ["mon", "tue", "wed", "thu", "fri", "sat", "sun"], "from": "00:00", "until": "00:00"}
    """
  mornings = `{"days": ["mon", "wed"], "from": "08:00", "until": "12:00"}`
  offices = [
    office("au", `[{"town": "Au"}]`, `["street", "name"]`, always),
    office("berg", `[{"town": "Berg"}]`, `["street", "name"]`, always),
    office("tax", `[{"town": "Au"}, {"town": "Berg"}]`, `["town", "religion"]`, mornings),
  ]
  "\{\"offices\": [{offices.join(",")}]}"
}

pub fn command(arguments: Str) -> CommandResult { run_command("{options} {arguments}") }

pub fn report(name: Str, changes: [Change]) {
  write_file("data/inbox/{name}.json", json.encode(Batch { changes }))
}

pub fn retract(name: Str, id: Str) {
  write_file("data/inbox/{name}.json", json.encode(Batch { retractions: [id] }))
}
