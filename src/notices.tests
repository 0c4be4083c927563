import ./testing/samples { deregister, history_of, march, move, register, update }
import ./testing/stories { after_retracting, notice_after, seen, wrong_move }

test "one move is a departure, an arrival, a change or nothing, by the office's territory" {
  history = history_of([register("c1", 1, "Au"), move("c2", 5, "Berg", "Gasse 2")])
  departure = Notice { household: "h1", kind: :departure, since: march(5), fields: none }
  arrival = Notice { ..departure, kind: :arrival, fields: seen("Gasse 2") }
  expect notice_after(1, history, ["Au"]) == departure
  expect notice_after(1, history, ["Berg"]) == arrival
  expect notice_after(1, history, ["Au", "Berg"]) == Notice { ..arrival, kind: :change }
  expect notice_after(1, history, ["Celle"]) is none
}

test "a deregistration is a departure" {
  history = history_of([register("c1", 1, "Au"), deregister("c2", 5)])
  expect notice_after(1, history, ["Au"])?.kind == :departure
}

test "a backlog is condensed to one notice" {
  history = history_of([
    register("c1", 1, "Au"),
    move("c2", 2, "Berg"),
    move("c3", 3, "Berg", "Gasse 2"),
    update("c4", 4, "name", "Maier"),
  ])
  expect notice_after(1, history, ["Berg"])
    == Notice { household: "h1", kind: :arrival, since: march(4), fields: seen("Gasse 2", "Maier") }
}

test "changes that undo each other give no notice" {
  history = history_of([register("c1", 1, "Au"), move("c2", 2, "Berg"), move("c3", 3, "Au")])
  expect notice_after(1, history, each(["Au"], ["Berg"])) is none
}

test "there's no since if the household never ended a day in the territory" {
  later = [move("c3", 2, "Berg"), move("c4", 2, "Au")]
  expect after_retracting(wrong_move(), 5, later, ["Berg"]) is some(notice) and notice.since is none
}

test "a departure has the date on which the household left, whatever it has done since" {
  history = history_of([
    register("c1", 1, "Au"),
    move("c2", 5, "Berg"),
    each(move("c3", 9, "Celle"), update("c3", 9, "name", "Maier"), deregister("c3", 9)),
  ])
  expect notice_after(1, history, ["Au"])?.since == march(5)
}
