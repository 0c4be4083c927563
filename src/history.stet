// All that the registry has ever reported about one household. Its state on any day is worked out
// from this, so a future change needs no timer and a retraction needs no undo.
import time
import ./changes { Batch, Change, Effect, Household, Name }

// Where a batch came in a history. Its changes of that household have the positions `start..end`.
pub data Span { start: Size, end: Size }

// When a retraction came: in advance of its change, or in a batch that has or follows it. That
// tells the changes which may replace it from news that came first.
pub type Retraction = in_advance | in_batch(Span)

// Where it counts in the history. One that came in advance counts from before the first change.
pub fn Retraction.span(self) -> Span {
  match self {
    :in_advance => Span { start: 0, end: 0 }
    :in_batch(span) => span
  }
}

pub data Entry { change: Change, retraction: Retraction? = none }

pub fn Entry.is_retracted(self) -> Bool { @retraction is not none }

pub fn Entry.is_in_force(self, today: time.Date) -> Bool {
  not @is_retracted() and @change.date <= today
}

// The entries are in the order that they arrived. None is ever removed, so a position names the
// same change for good.
pub type History { pub readonly entries: List<Entry> = [] }

pub fn History.new() -> History { History {} }

// Returns the change's position.
pub fn History.add(edit self, take change: Change) -> Size {
  @entries.push(Entry { change })
  @entries.size - 1
}

// By default, it comes now, in a batch with no changes. One that comes again changes nothing.
pub fn History.retract(edit self, position: Size, retraction: Retraction? = none) {
  if @entries[position].is_retracted() { return }

  alone = Retraction.in_batch(Span { start: @entries.size, end: @entries.size })
  @entries[position].retraction = retraction else alone
}

// Returns batches that rebuild this history, with each retraction where it came.
pub fn History.batches(self) -> List<Batch> {
  var retractions = Map<Span, List<Name>>()
  for entry in @entries {
    if entry.retraction is some(retraction) {
      retractions.get_or_insert(retraction.span(), []).push(entry.change.id)
    }
  }

  var batches = List<Batch>(), done: Size = 0
  for span in retractions.keys().sorted_by(key => (key.start, key.end)) {
    if done < span.start { batches.push(Batch { changes: @changes(done, span.start) }) }
    batches.push(Batch { changes: @changes(span.start, span.end), retractions: retractions[span] })
    done = span.end
  }

  if done < @entries.size {
    batches.push(Batch { changes: @changes(done, @entries.size) })
  }

  batches
}

fn History.changes(self, start: Size, end: Size) -> List<Change> {
  @entries[start..end].map(entry => entry.change)
}

// A change counts from its date on, unless it's retracted.
pub spec fn History.counts(self, at: Int, today: time.Date) -> Bool {
  0 <= at < @entries.size and not @entries[at].is_retracted() and @entries[at].change.date <= today
}

// Changes apply by date, and on the same date as they arrived.
pub spec fn History.applies_before(self, a: Int, b: Int) -> Bool {
  0 <= a < @entries.size
    and 0 <= b < @entries.size
    and (@entries[a].change.date < @entries[b].change.date
      or (@entries[a].change.date == @entries[b].change.date and a < b))
}

// Returns the positions of the changes that count today, in the order that they apply.
pub fn History.in_force(self, today: time.Date) -> List<Size> {
  claim every at in result { @counts(at, today) }
  claim every at in 0..@entries.size {
    if @counts(at, today) { result.has(at) }
  }

  claim every later in 0..result.size {
    every earlier in 0..later { @applies_before(result[earlier], result[later]) }
  }

  var positions = List<Size>()
  for at, entry in @entries {
    invariant every later in 0..positions.size {
      every earlier in 0..later { positions[earlier] < positions[later] }
    }

    if entry.is_in_force(today) { positions.push(at) }
  }

  positions.sort_by(at => @entries[at].change.date)
  positions
}

// Returns those of these changes that count today.
pub fn History.still_in_force(self, positions: [Size], today: time.Date) -> List<Size> {
  claim result == positions.filter(at => @counts(at, today))
  claim if result.size == positions.size { result == positions }

  positions.filter(at => @entries[at].is_in_force(today))
}

// Returns the household as these changes leave it, or none if it isn't registered then.
pub fn History.replay(self, positions: [Size]) -> Household? {
  claim identical(result, @replayed(positions))
  claim @is_left_by(result, positions, positions.size)

  var state: Household? = none
  for done, at in positions {
    invariant identical(state, @replayed(positions[..done]))
    invariant @is_left_by(state, positions, done)

    @entries[at].change.effect.value.apply(edit state)
  }

  state
}

// What `replay` returns, in a form that a proof can follow a change at a time.
pub spec fn History.replayed(self, positions: [Size]) -> Household? {
  last = positions.last() else return none
  applied(@effect(last), @replayed(positions[..positions.size - 1]))
}

fn applied(effect: Effect, before: Household?) -> Household? {
  var state = copy before
  effect.apply(edit state)
  state
}

pub spec fn History.effect(self, at: Int) -> Effect {
  @entries.get(at)?.change.effect.value else :deregister
}

// What `state_on` claims, but of the first `count` of any positions.
spec fn History.is_left_by(self, state: Household?, positions: [Size], count: Int) -> Bool {
  0 <= count <= positions.size
    and (state is not none) == (any i in 0..count {
      @effect(positions[i]) is :register(_)
        and every j in i + 1..count { @effect(positions[j]) is not :deregister }
    })
    and every i in 0..count {
      every name: Text {
        if state is some(household)
            and @effect(positions[i]).sets(name)
            and (every j in i + 1..count { not @effect(positions[j]).sets(name) }) {
          household.field(name) == @effect(positions[i]).value_of(name)
        }
      }
    }
}

// Whether this change is a registration that counts, and that no deregistration has ended.
spec fn History.keeps_registered(self, at: Int, today: time.Date) -> Bool {
  @counts(at, today) and @effect(at) is :register(_) and every other in 0..@entries.size {
    if @counts(other, today) and @applies_before(at, other) { @effect(other) is not :deregister }
  }
}

// Whether this is the last of the changes that count to set this field.
spec fn History.has_last_word(self, at: Int, name: Str, today: time.Date) -> Bool {
  @counts(at, today) and @effect(at).sets(name) and every other in 0..@entries.size {
    if @counts(other, today) and @applies_before(at, other) { not @effect(other).sets(name) }
  }
}

pub fn History.state_on(self, today: time.Date) -> Household? {
  claim (result is not none) == any at in 0..@entries.size { @keeps_registered(at, today) }

  // A registration sets every field, so some change has the last word on each.
  claim every at in 0..@entries.size {
    every name: Text {
      if result is some(household) and @has_last_word(at, name, today) {
        household.field(name) == @effect(at).value_of(name)
      }
    }
  }

  @replay(@in_force(today))
}

pub spec fn History.has_same_in_force(self, other: History, today: time.Date) -> Bool {
  every at: Int {
    @counts(at, today) == other.counts(at, today)
      and if @counts(at, today) { identical(@entries[at].change, other.entries[at].change) }
  }
}

// A change that's retracted, or whose date hasn't come, might as well never have been reported.
pub proof fn only_what_counts_matters(a: History, b: History, today: time.Date) {
  require a.has_same_in_force(b, today)
  claim a.in_force(today) == b.in_force(today)
  claim identical(a.state_on(today), b.state_on(today))

  same_members_sorted(a.in_force(today), b.in_force(today), (x, y) => a.applies_before(x, y))
}

pub spec fn History.is_dated_by(self, at: Int, day: time.Date) -> Bool {
  0 <= at < @entries.size and @entries[at].change.date <= day
}

// Those of these changes whose date has come on this day.
pub spec fn History.dated_by(self, positions: [Size], day: time.Date) -> [Size] {
  positions.filter(at => @is_dated_by(at, day))
}

pub spec fn History.are_by_date(self, positions: [Size]) -> Bool {
  every later in 0..positions.size {
    positions[later] < @entries.size
      and every earlier in 0..later { @applies_before(positions[earlier], positions[later]) }
  }
}

pub proof fn earlier_changes_counted_then(history: History, day: time.Date, today: time.Date) {
  require day <= today
  claim history.dated_by(history.in_force(today), day) == history.in_force(day)

  same_members_sorted(
    history.dated_by(history.in_force(today), day),
    history.in_force(day),
    (x, y) => history.applies_before(x, y),
  )
}
