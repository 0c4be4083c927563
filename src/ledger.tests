import ./desk { Item }
import ./notices { Notice }
import ./testing/samples { march, move, register }

fn arrival(number: Int) -> Delivery {
  fields = Map.of_pairs([(copy "street", copy "Weg 1")])
  notice = Notice { household: "h1", kind: :arrival, since: march(1), fields }
  Delivery { number, sent_at: Moment.epoch(), items: [Item { notice, basis: [0] }] }
}

test "an office knows a notice only once it has taken the delivery" {
  var ledger = Ledger.new()
  _ = ledger.apply(:dispatched("waste", arrival(1)))
  expect ledger.desks["waste"].outstanding == arrival(1)
  expect ledger.desks["waste"].held("h1") == View {}

  expect ledger.apply(:settled("waste", :taken)) == ["h1"]
  expect ledger.desks["waste"].outstanding is none
  expect ledger.desks["waste"].held("h1") == View { fields: arrival(1).items[0].notice.fields }
}

test "a recalled delivery uses up its number, and tells the office nothing" {
  var ledger = Ledger.new()
  _ = ledger.apply(:dispatched("waste", arrival(1)))
  expect ledger.apply(:settled("waste", :recalled)).is_empty()
  expect ledger.desks["waste"].held("h1") == View {} and ledger.desks["waste"].last_number == 1
}

test "a snapshot keeps where each retraction came" {
  var ledger = Ledger.new()
  for batch in [
    Batch { changes: [register("c0", 1, "Au"), move("c1", 2, "Berg")], retractions: ["c4"] },
    Batch { retractions: ["c1"] },
    Batch { changes: [register("c2", 1, "Au"), move("c3", 3, "Berg")], retractions: ["c0", "c3"] },
    Batch { changes: [move("c4", 4, "Berg"), move("c5", 5, "Berg")], retractions: ["c1"] },
  ] {
    _ = ledger.apply(:received(batch))
  }

  places = ledger.registry.histories["h1"].entries.map(entry => match entry.retraction {
    some(:in_batch(span)) => "{span.start}..{span.end}"
    some(:in_advance) => "in advance"
    none => "never"
  })

  expect places == ["2..4", "2..2", "never", "2..4", "in advance", "never"]

  var restored = Ledger.new()
  ledger.snapshot(event => { _ = restored.apply(event) })
  expect restored == ledger
}
