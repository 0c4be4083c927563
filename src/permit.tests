import ./testing/samples { address }

fn waste() -> Permit {
  Permit {
    territory: [Area { town: "Au" }, Area { town: "Berg", district: "Nord" }],
    fields: ["street", "members"],
  }
}

fn covers(town: Str, take district: Name?) -> Bool {
  waste().covers(Address { ..address(town), district })
}

test covers {
  "Au", none      => true
  "Au", "Süd"     => true
  "Berg", "Nord"  => true
  "Berg", "Süd"   => false
  "Berg", none    => false
  "Celle", "Nord" => false
}

test "a view has the permitted fields that the household has, and no others" {
  var household = Household { address: address("Au") }
  household.details["religion"] = "rk"
  expect waste().view(household) == Map.of_pairs([("street", "Weg 1")])

  household.details["members"] = "3"
  expect waste().view(household) == Map.of_pairs([("street", "Weg 1"), ("members", "3")])
}

test "there's no view of a household that lives elsewhere or isn't registered" {
  expect waste().view(Household { address: address("Celle") }) is none
  expect waste().view(none) is none
}
