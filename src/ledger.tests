import ./desk { Item }
import ./notices { Notice }
import ./samples { march }

fn arrival(number: Int) -> Delivery {
  fields = Map.of_pairs([(copy "street", copy "Weg 1")])
  notice = Notice { household: "h1", kind: :arrival, since: march(1), fields }
  Delivery { number, sent_at: Moment.epoch(), items: [Item { notice, basis: [0] }] }
}

test "an office knows a notice only once it has taken the delivery" {
  var ledger = Ledger.new()
  _ = ledger.apply(:dispatched("waste", arrival(1)))
  expect ledger.desks["waste"].outstanding == arrival(1)
  expect ledger.desks["waste"].held("h1") == View {}

  expect ledger.apply(:settled("waste", :taken)) == ["h1"]
  expect ledger.desks["waste"].outstanding is none
  expect ledger.desks["waste"].held("h1") == View { fields: arrival(1).items[0].notice.fields }
}

test "a recalled delivery uses up its number, and tells the office nothing" {
  var ledger = Ledger.new()
  _ = ledger.apply(:dispatched("waste", arrival(1)))
  expect ledger.apply(:settled("waste", :recalled)).is_empty()
  expect ledger.desks["waste"].held("h1") == View {} and ledger.desks["waste"].last_number == 1
}
