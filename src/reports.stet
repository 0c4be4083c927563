// What the commands that only look print.
import json { Json }
import time
import zone { LocalTime }
import ./config { Office }
import ./desk { Desk }
import ./distributor { Distributor }
import ./ledger { Ledger }
import ./notices { View }
import ./periods { Period }
import ./permit { Fields, Permit }

data Row is Json { household: Text, fields: Fields?, periods: List<Period>? }

// Returns a line of JSON for each household that an office should hold, in the order of their ids.
pub fn view(ledger: Ledger, permit: Permit, today: time.Date) -> Text {
  var lines = ""
  for household in ledger.registry.histories.keys().sorted() {
    View { fields, periods } = notices.view_on(ledger.registry.histories[household], permit, today)
    if fields is none and periods.is_empty() { continue }
    row = Row {
      household,
      fields,
      periods: if permit.periods_from is none { none } else { periods },
    }

    lines.add("{json.encode(row)}\n")
  }

  lines
}

// Returns the lines about the registry, and those about each office.
pub fn status(take ledger: Ledger, offices: [Office], now: LocalTime) -> Text {
  // A distributor that has just started has set nothing aside.
  state = Distributor.new(ledger, config.permits(offices), now.date)
  var registered = 0, future = 0
  for _, history in state.ledger.registry.histories {
    if history.state_on(now.date) is not none { registered += 1 }
    future += history.entries.count(
      entry => not entry.is_retracted() and entry.change.date > now.date
    )
  }

  var lines = "registry: {registered.with_noun("household")}, "
  lines.add("{future.with_noun("change")} held for later\n")
  for id in state.ledger.registry.awaited.keys().sorted() {
    lines.add("retraction waits for {json.quote(id)}\n")
  }

  for office in offices {
    hours = if office.hours.is_open(now) { "open" } else { "closed" }
    backlog = state.backlogs[office.name]
    desk = state.ledger.desks.get(office.name) else Desk.new()
    lines.add("{office.name}: {hours}, {backlog.behind.size} behind, {describe(desk)}\n")
    lines.add(list_rejections(office.name, desk, backlog.needless))
  }

  for name, desk in state.ledger.desks {
    if state.backlogs.has(name) { continue }
    lines.add("{name}: not in the config, {describe(desk)}\n")
    lines.add(list_rejections(name, desk, Set()))
  }

  lines
}

fn list_rejections(office: Str, desk: Desk, needless: Set<Text>) -> Text {
  households = desk.rejections.keys().filter(household => not needless.has(household)).sorted()
  households.map(household => "{office} rejected {json.quote(household)}\n").join("")
}

fn describe(desk: Desk) -> Text {
  held = "holds {desk.known.count((_, known) => known.fields is not none).with_noun("household")}"
  delivery = desk.outstanding else return held
  line = "{held}, delivery {delivery.number} unacknowledged since {delivery.sent_at}"
  if desk.is_out_of_step { "{line}, out of step" } else { line }
}
