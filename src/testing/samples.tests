// Short ways to write the changes that the tests need. Most are about the household h1.
import format
import time
import ../changes { Address, Change, Effect, Household, Move, Update }
import ../history { History }
import ../notices { Knowledge, periods_on }
import ../permit { Area, Permit }

pub fn march(day: Int) -> time.Date { time.Date.of(2027, 3, day) else panic("March has that day") }

pub fn address(town: Str, street: Str = "Weg 1") -> Address {
  Address { town, postcode: "12345", street }
}

fn change(id: Str, day: Int, effect: Effect) -> Change {
  Change { id, household: "h1", date: march(day), effect: format.Flat(effect) }
}

pub fn register(id: Str, day: Int, town: Str) -> Change {
  var household = Household { address: address(town) }
  household.details["name"] = "Müller"
  household.details["religion"] = "rk"
  change(id, day, :register(household))
}

pub fn move(id: Str, day: Int, town: Str, street: Str = "Weg 1") -> Change {
  change(id, day, :move(Move { address: address(town, street) }))
}

pub fn update(id: Str, day: Int, name: Str, value: Str) -> Change {
  var update = Update { details: Map() }
  update.details[name] = value
  change(id, day, :update(update))
}

pub fn deregister(id: Str, day: Int) -> Change { change(id, day, :deregister) }

// Another household's registration.
pub fn newcomer(household: Str, town: Str) -> Change {
  Change { ..register("r-{household}", 1, town), household }
}

pub fn history_of(changes: [Change]) -> History {
  var history = History.new()
  for each_change in changes { _ = history.add(each_change) }
  history
}

// An office that may see the street and the name of those who live in these towns.
pub fn permit_for(towns: [Str]) -> Permit {
  Permit { territory: towns.map(town => Area { town }), fields: ["street", "name"] }
}

// What an office knows once it has taken a notice on this day.
pub fn caught_up_on(day: Int, history: History, office: Permit) -> Knowledge {
  Knowledge {
    fields: office.view(history.state_on(march(day))),
    basis: history.in_force(march(day)),
    periods: office.periods_from.map(_ => periods_on(history, office, march(day))),
  }
}
