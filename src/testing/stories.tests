// Short stories that end in one notice. They call `translate` directly, and not the whole program.
import ../changes { Change }
import ../history { History }
import ../notices { Notice, translate }
import ../permit { Fields, Permit }
import ./samples { caught_up_on, history_of, march, move, permit_for, register }

// Returns the notice on 31 March, for an office that last caught up on `last_day`.
pub fn notice_after(last_day: Int, history: History, towns: [Str]) -> Notice? {
  office = permit_for(towns)
  translate("h1", history, office, caught_up_on(last_day, history, office), march(31))
}

pub fn seen(street: Str, name: Str = "Müller") -> Fields {
  Map.of_pairs([("street", copy street), ("name", copy name)])
}

// The household registers in Au on the 1st, and `wrong` is reported for the 5th. After the office
// has caught up on `last_day`, that's retracted and `later` is reported.
pub fn after_retracting(wrong: Change, last_day: Int, later: [Change], towns: [Str]) -> Notice? {
  var history = history_of([register("c1", 1, "Au"), wrong])
  office = permit_for(towns)
  known = caught_up_on(last_day, history, office)
  history.retract(1)
  for change in later { _ = history.add(change) }
  translate("h1", history, office, known, march(31))
}

pub fn wrong_move() -> Change { move("c2", 5, "Berg", "Gasse 2") }

pub fn billing_from(day: Int) -> Permit {
  Permit { ..permit_for(["Au"]), periods_from: march(day) }
}

// The office catches up on `early` on the 20th. Then the second change is retracted, and `later` is
// reported.
pub fn is_corrected(early: [Change], later: [Change], office: Permit, today: Int = 20) -> Bool? {
  var history = history_of(early)
  known = caught_up_on(20, history, office)
  history.retract(1)
  for change in later { _ = history.add(change) }
  translate("h1", history, office, known, march(today))?.is_correction
}
