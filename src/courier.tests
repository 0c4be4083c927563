import time
import web
import ./hours { Hours, Weekday, Window }
import ./testing/samples { march, permit_for }

fn office_open_on(days: [Weekday]) -> Office {
  midnight = time.TimeOfDay.from_ms_since_midnight(0)
  Office {
    name: "waste",
    site: web.site("https://waste.example/in"),
    permit: permit_for(["Au"]),
    hours: Hours { open: [Window { days, from: midnight, until: midnight }] },
  }
}

fn two_notices() -> Errand {
  fields = Map.of_pairs([(copy "name", copy "Müller")])
  :deliver([
    Notice { household: "h1", kind: :arrival, since: march(1), fields },
    Notice { household: "h2", kind: :departure, is_correction: true, since: none, fields: none },
  ])
}

fn recall() -> Errand { :recall(["h1", "h2"]) }

fn outcome_of(errand: Errand, status: u16, reply: Str) -> Outcome? {
  var http = web.FakeHttp { replies: [web.reply(status, reply)] }
  with Http = edit http {
    run(office_open_on(Weekday.all), 7, "s7", errand) catch _ { none }
  }
}

test outcome_of {
  two_notices(), 200, `{"number":7,"notices":2}`              => :taken
  two_notices(), 201, `{"number":7,"notices":2}`              => :taken
  two_notices(), 200, `{"number":7,"notices":0}`              => none
  two_notices(), 200, `{"number":7,"notices":1}`              => none
  two_notices(), 200, `{"number":7,"notices":3}`              => none
  two_notices(), 200, `{"number":8,"notices":2}`              => none
  two_notices(), 302, `{"number":7,"notices":2}`              => none
  two_notices(), 200, `{"number":6,"notices":2}`              => none
  two_notices(), 500, `{"number":7,"notices":2}`              => none
  two_notices(), 200, "<h1>Wartung</h1>"                      => none
  recall(), 200, `{"number":7,"notices":2}`                   => :taken
  recall(), 200, `{"number":7,"notices":0}`                   => :recalled
  recall(), 200, `{"number":7,"notices":1}`                   => none
  recall(), 200, `{"number":7,"notices":3}`                   => none
  recall(), 200, `{"number":7,"notices":-1}`                  => none
  recall(), 200, `{"number":6,"notices":0}`                   => none
  recall(), 200, `{"number":7}`                               => none

  two_notices(), 200, `{"number":7,"notices":2,"stamp":"s7"}` => :taken
  two_notices(), 200, `{"number":7,"notices":2,"stamp":null}` => :taken
  two_notices(), 200, `{"number":7,"notices":1,"stamp":"s7"}` => none
  recall(), 200, `{"number":7,"notices":2,"stamp":"s7"}`      => :taken
  recall(), 200, `{"number":7,"notices":0,"stamp":"s7"}`      => :recalled
}

fn all_but(rejected: [Text]) -> Outcome { :taken_except(Set.of(rejected)) }

test "a receipt may reject the households of the first body, and no others" {
  (errand, stamp) = (each(two_notices(), recall()), each("", `,"stamp":"s7"`))
  (count, rejected, outcome) = each(
    (2, `[]`, some(Outcome.taken)),
    (2, `null`, some(Outcome.taken)),
    (2, `["h2"]`, some(all_but(["h2"]))),
    (2, `["h2","h1","h2"]`, some(all_but(["h1", "h2"]))),
    (2, `["h1","h3"]`, none),
    (2, `["H1"]`, none),
    (2, `"h1"`, none),
    (1, `["h1"]`, none),
    (0, `["h1"]`, none),
  )
  reply = "\{\"number\":7,\"notices\":{count},\"rejected\":{rejected}{stamp}}"
  expect outcome_of(errand, 200, reply) == outcome
}

test "a receipt with another stamp is out of step, whatever its count" {
  (errand, count) = (each(two_notices(), recall()), each(0..=3))

  // A delivery from before there were stamps has none.
  stamp: Text? = each("s7", none)
  var http = web.FakeHttp {
    replies: [web.reply(200, `{"number":7,"stamp":"s6","notices":` + "{count}}")],
  }

  with Http = edit http {
    expect run(office_open_on(Weekday.all), 7, stamp, errand) fails NoReceipt {
      is_out_of_step: true,
      ..,
    }
  }
}

test "a delivery from before there were stamps is recalled without one" {
  var http = web.FakeHttp { replies: [web.reply(200, `{"number":7,"notices":2}`)] }
  with Http = edit http {
    expect run(office_open_on(Weekday.all), 7, none, recall()) == :taken
  }

  expect http.sent[0].body == `{"office":"waste","number":7,"notices":[]}`
}

test "what an office is sent" {
  var http = web.FakeHttp { replies: [web.reply(503), web.reply(503)] }
  with Http = edit http {
    expect run(office_open_on(Weekday.all), 7, "s7", two_notices()) fails NoReceipt { .. }
    expect run(office_open_on(Weekday.all), 7, "s7", recall()) fails NoReceipt { .. }
  }

  expect http.sent[0].body == concat([
    `{"office":"waste","number":7,"stamp":"s7","notices":[`,
    `{"household":"h1","kind":"arrival","correction":false,"since":"2027-03-01",`,
    `"fields":{"name":"Müller"}},`,
    `{"household":"h2","kind":"departure","correction":true}]}`,
  ])
  expect http.sent[1].body == `{"office":"waste","number":7,"stamp":"s7","notices":[]}`
}

test "a closed office isn't called" {
  var http = web.FakeHttp { replies: [] }
  with Http = edit http {
    expect run(office_open_on([:sun]), 7, "s7", two_notices()) fails NoReceipt { .. }
  }

  expect http.sent.is_empty()
}

// A test begins just after 09:00 UTC, which is 10:00 in Germany.
test "an office's hours are tested by the time in Germany" {
  (hour, call_count) = each((9, 0), (10, 1), (11, 0))
  from = time.TimeOfDay.from_ms_since_midnight(hour * 3_600_000)
  hours = Hours { open: [Window { days: [:mon], from, until: from.plus(1h) }] }
  var http = web.FakeHttp { replies: List.filled(call_count, web.reply(503)) }
  with Http = edit http {
    expect run(Office { ..office_open_on([]), hours }, 7, "s7", two_notices()) fails NoReceipt {
      ..,
    }
  }

  expect http.sent.size == call_count
}
