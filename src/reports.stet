// What the commands that only look print.
import json { Json }
import time
import ./ledger { Ledger }
import ./permit { Fields, Permit }

data Row is Json { household: Text, fields: Fields }

// Returns a line of JSON for each household that an office should hold, in the order of their ids.
pub fn view(ledger: Ledger, permit: Permit, today: time.Date) -> Text {
  var lines = ""
  for household in ledger.registry.histories.keys().sorted() {
    fields = permit.view(ledger.registry.histories[household].state_on(today)) else continue
    lines.add("{json.encode(Row { household, fields })}\n")
  }

  lines
}
