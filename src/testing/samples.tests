// Short ways to write the changes that the tests need. Most are about the household h1.
import format
import time
import ../changes { Address, Change, Effect, Household, Move, Update }
import ../history { History }
import ../notices { Knowledge, periods_on }
import ../permit { Area, Permit }

pub fn march(day: Int) -> time.Date { time.Date.of(2027, 3, day) else panic("March has that day") }

pub fn address(town: Str, street: Str = "Weg 1") -> Address {
  Address { town, postcode: "12345", street }
}

fn change(id: Str, date: time.Date, effect: Effect) -> Change {
  Change { id, household: "h1", date, effect: format.Flat(effect) }
}

// A value of none removes the detail.
fn setting(name: Str, value: Text?) -> Effect {
  var update = Update { details: Map() }
  update.details[name] = value
  :update(update)
}

// Returns these changes for another household.
pub fn about(household: Str, changes: [Change]) -> List<Change> {
  changes.map(one => Change { ..one, household })
}

// ## On a day of March 2027, when the simulated clock starts

pub fn register(id: Str, day: Int, town: Str) -> Change {
  var household = Household { address: address(town) }
  household.details["name"] = "Müller"
  household.details["religion"] = "rk"
  change(id, march(day), :register(household))
}

pub fn move(id: Str, day: Int, town: Str, street: Str = "Weg 1") -> Change {
  change(id, march(day), :move(Move { address: address(town, street) }))
}

pub fn update(id: Str, day: Int, name: Str, value: Text?) -> Change {
  change(id, march(day), setting(name, value))
}

pub fn deregister(id: Str, day: Int) -> Change { change(id, march(day), :deregister) }

// Another household's registration.
pub fn newcomer(household: Str, town: Str) -> Change {
  Change { ..register("r-{household}", 1, town), household }
}

// ## On any date, for stories that take years

fn date_of(text: Str) -> time.Date { time.Date.parse(text) else panic("it's a date") }

pub fn register_on(
  id: Str,
  date: Str,
  town: Str = "Altdorf",
  street: Str = "Am Bach 2",
  members: Str = "2",
  name: Str = "Maier",
) -> Change {
  var household = Household { address: address(town, street) }
  household.details["members"] = members
  household.details["name"] = name
  household.details["religion"] = "rk"
  change(id, date_of(date), :register(household))
}

pub fn move_on(id: Str, date: Str, town: Str, street: Str) -> Change {
  change(id, date_of(date), :move(Move { address: address(town, street) }))
}

pub fn update_on(id: Str, date: Str, name: Str, value: Text?) -> Change {
  change(id, date_of(date), setting(name, value))
}

pub fn deregister_on(id: Str, date: Str) -> Change { change(id, date_of(date), :deregister) }

// ## Histories and offices

pub fn history_of(changes: [Change]) -> History {
  var history = History.new()
  for each_change in changes { _ = history.add(each_change) }
  history
}

// An office that may see the street and the name of those who live in these towns.
pub fn permit_for(towns: [Str]) -> Permit {
  Permit { territory: towns.map(town => Area { town }), fields: ["street", "name"] }
}

// What an office knows once it has taken a notice on this day.
pub fn caught_up_on(day: Int, history: History, office: Permit) -> Knowledge {
  Knowledge {
    fields: office.view(history.state_on(march(day))),
    basis: history.in_force(march(day)),
    periods: office.periods_from.map(_ => periods_on(history, office, march(day))),
  }
}
