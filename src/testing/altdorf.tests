// Stories of a household in Altdorf, which take years. They run the real main a batch at a time.
import server/scenarios { Peers }
import ../changes { Batch, Change }
import ./configs { OfficeConfig, au_office, berg_office, tax_office, towns }
import ./samples { move_on, register_on, update_on }
import ./scenes { FakeOffices, report, run_once, with_offices }

with scenarios, Peers = FakeOffices {}

pub fn registration() -> Change { register_on("r1", "2025-01-01") }

pub fn set_members(id: Str, day: Str, members: Text) -> Change {
  update_on(id, day, "members", members)
}

pub fn departure(id: Str, day: Str = "2026-09-01") -> Change {
  move_on(id, day, "Neustadt", "Am Wall 8")
}

pub fn way_back(id: Str, day: Str) -> Change { move_on(id, day, "Altdorf", "Am Bach 2") }

pub fn batch(changes: [Change], retracted: [Str] = []) -> Batch {
  var batch = Batch { changes }
  for id in retracted { batch.retractions.push(id) }
  batch
}

// Each batch is followed by `run --once`. Returns what an office hears that has Altdorf, and the
// fields `street` and `members`.
pub fn heard_after(batches: [Batch], periods_from: Str? = none) -> List<Text> {
  altdorf = OfficeConfig {
    ..au_office(),
    territory: towns(["Altdorf"]),
    fields: ["street", "members"],
    periods_from,
  }

  tax = OfficeConfig { ..tax_office(), territory: towns(["Altdorf", "Berg"]) }
  with_offices([altdorf, berg_office(), tax], () => {
    Peers.au.permitted = ["street", "members"]
    for each_batch in batches {
      report("batch", each_batch.changes, each_batch.retractions)
      expect run_once() == 0
    }
  })

  Peers.au.heard
}
