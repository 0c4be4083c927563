import ./testing/samples { march }

fn period_at(street: Str, from: Int, through: Int? = none) -> Period {
  fields = Map.of_pairs([(copy "street", copy street)])
  Period { from: march(from), through: through.map(day => march(day)), fields }
}

// From the 3rd through the 20th.
fn differs_from(held: [Period], new: [Period]) -> Int? {
  first_difference(held, new, march(3), march(20))?.day
}

test differs_from {
  [], []                                      => none
  [], [period_at("a", 5)]                     => 5
  [period_at("a", 5, 9)], []                  => 5
  [period_at("a", 5)], [period_at("a", 5, 9)] => 10
  [period_at("a", 5)], [period_at("a", 5, 19), period_at("b", 20)] => 20
  [period_at("a", 5, 9), period_at("a", 11)], [period_at("a", 5)] => 10
  [period_at("a", 5)], [period_at("a", 4)]    => 4

  // periods_from used to be earlier.
  [period_at("a", 1)], [period_at("a", 3)]    => none
  [period_at("a", 1)], []                     => 3
  [period_at("a", 1, 2)], []                  => none

  // The clock was ahead.
  [period_at("a", 5, 20), period_at("b", 21)], [period_at("a", 5)] => none
}

test "a period may begin on the first day of the calendar" {
  first = time.Date.of(0, 1, 1) else panic("it's a date")
  var periods = List<Period>()
  for street in ["a", "b"] { set_from(edit periods, first, period_at(street, 1).fields) }
  expect periods == [Period { ..period_at("b", 1), from: first }]
}
