import ./testing/samples { march, move, register }

fn Registry.accept(edit self, batch: Batch) -> Set<Text> {
  @check(batch)
  @add(batch)
}

fn Registry.town(self) -> Text? { @histories["h1"].state_on(march(31))?.address.town }

fn moved() -> Batch {
  Batch { changes: [register("c1", 1, "Au"), move("c2", 5, "Berg")] }
}

test "a batch and a retraction each touch their household" {
  var registry = Registry.new()
  expect registry.accept(moved()).keys() == ["h1"] and registry.town() == "Berg"
  expect registry.accept(Batch { retractions: ["c2"] }).keys() == ["h1"] and registry.town() == "Au"
}

test "a batch may retract its own change, and register a household after moving it" {
  var registry = Registry.new()
  _ = registry.accept(Batch { changes: moved().changes.reversed(), retractions: ["c2"] })
  expect registry.town() == "Au"
}

test "a repeat doesn't bring back a retracted change" {
  var registry = Registry.new()
  _ = registry.accept(Batch { changes: moved().changes + moved().changes })
  _ = registry.accept(Batch { retractions: ["c2", "c2"] })
  expect registry.accept(moved()).is_empty()
  expect registry.town() == "Au" and registry.histories["h1"].entries.size == 2
}

test "an id can't stand for two changes" {
  var registry = Registry.new()
  other = move("c2", 5, "Celle")
  expect registry.check(Batch { changes: moved().changes + [other] }) fails :id_reused("c2")

  _ = registry.accept(moved())
  expect registry.check(Batch { changes: [other] }) fails :id_reused("c2")
}

test "a batch can't name a household that nobody has heard of" {
  registry = Registry.new()
  expect registry.check(Batch { changes: [move("c2", 5, "Berg")] }) fails :never_registered("c2")
}

test "a retraction waits for its change, and a repeat of either changes nothing" {
  var registry = Registry.new()
  expect registry.accept(Batch { retractions: ["c2", "c2"] }).is_empty()
  expect registry.awaited.keys() == ["c2"]

  for batch in [moved(), Batch { retractions: ["c2"] }, moved()] {
    _ = registry.accept(batch)
    expect registry.town() == "Au" and registry.awaited.is_empty()
  }
}
