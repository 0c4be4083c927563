// All that the registry has ever reported about one household. Its state on any day is worked out
// from this, so a future change needs no timer and a retraction needs no undo.
import time
import ./changes { Change, Household }

pub data Entry { change: Change, is_retracted: Bool = false }

// The entries are in the order that they arrived. None is ever removed, so a position names the
// same change for good.
pub type History { pub readonly entries: List<Entry> = [] }

pub fn History.new() -> History { History {} }

// Returns the change's position.
pub fn History.add(edit self, take change: Change) -> Size {
  @entries.push(Entry { change })
  @entries.size - 1
}

pub fn History.retract(edit self, position: Size) { @entries[position].is_retracted = true }

// Returns the positions of the changes that count today, in the order that they apply: by date, and
// on the same date as they arrived.
pub fn History.in_force(self, today: time.Date) -> List<Size> {
  // A change counts from its date on, unless it's retracted.
  claim every at in result {
    at < @entries.size and not @entries[at].is_retracted and @entries[at].change.date <= today
  }

  claim every at, entry in @entries {
    if not entry.is_retracted and entry.change.date <= today { result.has(at) }
  }

  claim every i in 1..result.size {
    @entries[result[i - 1]].change.date <= @entries[result[i]].change.date
  }

  var positions = List<Size>()
  for at, entry in @entries {
    if not entry.is_retracted and entry.change.date <= today { positions.push(at) }
  }

  positions.sort_by(at => @entries[at].change.date)
  positions
}

// Returns the household as these changes leave it, or none if it isn't registered then.
pub fn History.replay(self, positions: [Size]) -> Household? {
  var state: Household? = none
  for at in positions { @entries[at].change.effect.value.apply(edit state) }
  state
}

pub fn History.state_on(self, today: time.Date) -> Household? { @replay(@in_force(today)) }
