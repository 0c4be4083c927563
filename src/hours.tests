const sample = """
  \{"open": [\{"days": ["mon", "tue"], "from": "08:00", "until": "16:00"},
            \{"days": ["thu"], "from": "00:00", "until": "00:00"},
            \{"days": ["sun"], "from": "22:00", "until": "03:00"}],
   "closed": [\{"from": "2027-03-08", "through": "2027-03-09"}]}
  """

fn is_open_at(moment: Str) -> Bool {
  now = germany().to_local(time.parse(moment) else panic("that's a time"))
  json.decode_strict<Hours>(sample).is_open(now)
}

// 1 March 2027 is a Monday.
test is_open_at {
  "2027-03-01T07:59:59+01:00" => false
  "2027-03-01T08:00:00+01:00" => true
  "2027-03-02T15:59:59+01:00" => true
  "2027-03-02T16:00:00+01:00" => false
  "2027-03-03T12:00:00+01:00" => false

  // All of Thursday.
  "2027-03-03T23:59:59+01:00" => false
  "2027-03-04T00:00:00+01:00" => true
  "2027-03-04T23:59:59+01:00" => true
  "2027-03-05T00:00:00+01:00" => false

  // The night from Sunday to Monday.
  "2027-03-14T02:00:00+01:00" => false
  "2027-03-14T21:59:59+01:00" => false
  "2027-03-14T22:00:00+01:00" => true
  "2027-03-15T02:59:59+01:00" => true
  "2027-03-15T03:00:00+01:00" => false

  // The closure, which also cuts that night short.
  "2027-03-07T23:59:59+01:00" => true
  "2027-03-08T00:00:00+01:00" => false
  "2027-03-09T12:00:00+01:00" => false

  // Summer time.
  "2027-07-05T06:00:00Z"      => true
  "2027-07-05T14:00:00Z"      => false
}

test "a closure can't end before it begins" {
  expect json.decode_strict<Hours>(sample.replace("03-09", "03-07")) fails json.Error { .. }
}
