import ./testing/samples { deregister, history_of, march, move, register, update }

fn History.town_on(self, day: Int) -> Text? { @state_on(march(day))?.address.town }

test "a change is held until its date" {
  history = history_of([register("c1", 2, "Au"), move("c2", 10, "Berg"), deregister("c3", 20)])
  expect history.town_on(1) is none
  expect history.town_on(2) == "Au" and history.town_on(9) == "Au"
  expect history.town_on(10) == "Berg" and history.town_on(19) == "Berg"
  expect history.town_on(20) is none
}

test "a move that's reported late doesn't undo a later one" {
  history = history_of([register("c1", 1, "Au"), move("c2", 10, "Berg"), move("c3", 5, "Celle")])
  expect history.town_on(5) == "Celle" and history.town_on(10) == "Berg"
}

test "of two changes with the same date, the one that arrived last wins" {
  history = history_of([register("c1", 1, "Au"), move("c2", 5, "Celle"), move("c3", 5, "Berg")])
  expect history.town_on(5) == "Berg"
}

test "a retracted change is left out, and the later ones still count" {
  var history =
    history_of([register("c1", 1, "Au"), move("c2", 2, "Berg"), update("c3", 3, "name", "Maier")])
  history.retract(1)
  expect history.town_on(3) == "Au"
  expect history.state_on(march(3))?.field("name") == "Maier"

  history.retract(0)
  expect history.state_on(march(3)) is none
}
