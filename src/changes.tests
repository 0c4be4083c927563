import json

const sample = """
  \{"changes": [
    \{"id": "c1", "household": "h1", "date": "2027-01-01", "type": "register",
     "address": \{"town": "Au", "district": "Nord", "postcode": "11111", "street": "Weg 1"},
     "details": \{"name": "Müller", "children": "2"}},
    \{"id": "c2", "household": "h1", "date": "2027-02-01", "type": "move",
     "address": \{"town": "Berg", "postcode": "22222", "street": "Gasse 2"}},
    \{"id": "c3", "household": "h1", "date": "2027-03-01", "type": "update",
     "details": \{"name": "Maier", "children": null}},
    \{"id": "c4", "household": "h1", "date": "2027-04-01", "type": "deregister"}
  ], "retractions": ["c0"]}
  """

fn state_after(count: Size) -> Household? {
  var state: Household? = none
  for change in Batch.parse(sample).changes.first_items(count) {
    change.effect.value.apply(edit state)
  }

  state
}

test "a registration gives a household its fields" {
  household = state_after(1) else panic("it's registered")
  expect household.field("town") == "Au" and household.field("district") == "Nord"
  expect household.field("postcode") == "11111" and household.field("street") == "Weg 1"
  expect household.field("name") == "Müller" and household.field("religion") is none
}

test "a move replaces the whole address, and keeps the details" {
  household = state_after(2) else panic("it's registered")
  expect household.address == Address { town: "Berg", postcode: "22222", street: "Gasse 2" }
  expect household.field("children") == "2"
}

test "an update sets and removes details" {
  household = state_after(3) else panic("it's registered")
  expect household.field("name") == "Maier" and household.field("children") is none
}

test "a deregistered household is gone, and a move doesn't bring it back" {
  var state = state_after(4)
  expect state is none
  Batch.parse(sample).changes[1].effect.value.apply(edit state)
  expect state is none
}

test "a mistake in a batch is refused" {
  (right, wrong) = each(
    ("2027-02-01", "2027-02-30"),
    (`"type": "move"`, `"type": "umzug"`),
    (`"district"`, `"distrikt"`),
    (`"retractions"`, `"retraction"`),
    (`"name": "Maier"`, `"town": "Berg"`),
    (`"name": "Maier"`, `"children": "3"`),
    (`"id": "c2"`, `"id": " "`),
    (`"type": "deregister"`, `"type": "deregister", "details": {}`),
  )
  expect Batch.parse(sample.replace(right, wrong)) fails json.Error { .. }
}

test "a file that's only partly written is never taken for a batch" {
  for size in 0..sample.size {
    expect Batch.parse(sample.bytes[..size]) fails json.Error { .. }
  }
}
