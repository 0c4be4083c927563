import ./samples { deregister, history_of, march, move, permit_for, register, update }

// Returns the notice on 31 March, for an office that last caught up on `last_day`.
fn notice_after(last_day: Int, history: History, towns: [Str]) -> Notice? {
  office = permit_for(towns)
  translate("h1", history, office, office.view(history.state_on(march(last_day))), march(31))
}

fn seen(street: Str, name: Str = "Müller") -> Fields {
  Map.of_pairs([("street", copy street), ("name", copy name)])
}

test "one move is a departure, an arrival, a change or nothing, by the office's territory" {
  history = history_of([register("c1", 1, "Au"), move("c2", 5, "Berg", "Gasse 2")])
  departure = Notice { household: "h1", kind: :departure, since: march(5), fields: none }
  arrival = Notice { ..departure, kind: :arrival, fields: seen("Gasse 2") }
  expect notice_after(1, history, ["Au"]) == departure
  expect notice_after(1, history, ["Berg"]) == arrival
  expect notice_after(1, history, ["Au", "Berg"]) == Notice { ..arrival, kind: :change }
  expect notice_after(1, history, ["Celle"]) is none
}

test "a deregistration is a departure" {
  history = history_of([register("c1", 1, "Au"), deregister("c2", 5)])
  expect notice_after(1, history, ["Au"])?.kind == :departure
}

test "a change to a hidden field gives no notice, and doesn't show in another's date" {
  history = history_of([register("c1", 2, "Au"), update("c2", 5, "religion", "ev")])
  expect notice_after(2, history, ["Au"]) is none
  expect notice_after(1, history, ["Au"])?.since == march(2)
}

test "a backlog is condensed to one notice" {
  history = history_of([
    register("c1", 1, "Au"),
    move("c2", 2, "Berg"),
    move("c3", 3, "Berg", "Gasse 2"),
    update("c4", 4, "name", "Maier"),
  ])
  expect notice_after(1, history, ["Berg"])
    == Notice { household: "h1", kind: :arrival, since: march(4), fields: seen("Gasse 2", "Maier") }
}

test "changes that undo each other give no notice" {
  history = history_of([register("c1", 1, "Au"), move("c2", 2, "Berg"), move("c3", 3, "Au")])
  expect notice_after(1, history, each(["Au"], ["Berg"])) is none
}
