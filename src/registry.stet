// The history of every household, and which batches may be added to it.
import time
import ./changes { Batch, Change, Name }
import ./history { Entry, History, Span }

data Place { household: Text, position: Size }

// `places` says where each change is, by its id. `awaited` has the ids of changes that have been
// retracted, but haven't arrived.
pub type Registry {
  pub readonly histories: Map<Text, History> = Map(),
  places: Map<Text, Place> = Map(),
  pub readonly awaited: Set<Name> = Set(),
}
  // A change that has arrived is no longer awaited.
  claim every id in @awaited { not @places.has(id) }

  // An id leads to the change that has it, and every change is filed once, under its household.
  claim every id, place in @places { entry_at(@histories, place)?.change.id == id }
  claim every household, history in @histories {
    every position, entry in history.entries {
      entry.change.household == household
        and @places.get(entry.change.id) == Place { household, position }
    }
  }

spec fn entry_at(histories: Map<Text, History>, place: Place) -> Entry? {
  history = try histories.get(place.household)
  history.entries.get(place.position)
}

pub spec fn Registry.entry(self, id: Str) -> Entry? { entry_at(@histories, try @places.get(id)) }

// Whether this has the changes of `before` where they were, and these as well, and no others.
spec fn Registry.has_added(self, before: Registry, changes: [Change]) -> Bool {
  (every change in changes { @places.has(change.id) })
    and (every id, place in before.places {
      @places.get(id) == place and identical(@entry(id)?.change, before.entry(id)?.change)
    })
    and every id, _ in @places {
      before.places.has(id) or any change in changes { identical(@entry(id)?.change, change) }
    }
}

spec fn Registry.is_retracted(self, id: Str) -> Bool {
  @awaited.has(id) or @entry(id)?.is_retracted() == true
}

// Whether what's retracted is just what was in `before`, and the changes with these ids, whether or
// not they have arrived.
spec fn Registry.has_retracted(self, before: Registry, ids: [Name]) -> Bool {
  every id: Text {
    @is_retracted(id) == (before.is_retracted(id) or any named in ids { named == id })
  }
}

pub spec fn Registry.follows(self, before: Registry, changes: [Change], ids: [Name]) -> Bool {
  @has_added(before, changes) and @has_retracted(before, ids)
}

// Whether each new change is filed after those of its household that came before it in the batch.
spec fn Registry.has_kept_order(self, before: Registry, changes: [Change]) -> Bool {
  every later, change in changes {
    before.places.has(change.id) or every earlier in 0..later {
      (any repeated in 0..later { changes[repeated].id == change.id })
        or (@places.get(changes[earlier].id) is some(first)
          and @places.get(change.id) is some(second)
          and (first.household != second.household or first.position < second.position))
    }
  }
}

pub fn Registry.new() -> Registry { Registry {} }

// Each case holds the id of a change.
pub type Refusal = id_reused(Text) | never_registered(Text)

pub Refusal is Shown {
  fn text(self) -> LogLine {
    match self {
      :id_reused(id) => "another change already has the id {id}"
      :never_registered(id) => "the change {id} is for a household that was never registered"
    }
  }
}

// Fails if the batch doesn't fit what the registry has reported so far. Repeats are fine.
pub fn Registry.check(self, batch: Batch) fails Refusal {
  // A retraction is never lost for coming at the wrong time.
  claim if batch.changes.is_empty() { succeeds }

  var firsts = Map<Text, Size>(), registered = Set<Text>()
  for at, change in batch.changes {
    first = firsts.get_or_insert(change.id, at)
    if change != batch.changes[first] or @contradicts(change) { fail Refusal.id_reused(change.id) }
    if change.effect.value is :register(_) { registered.add(change.household) }
  }

  for change in batch.changes {
    if not @histories.has(change.household) and not registered.has(change.household) {
      fail Refusal.never_registered(change.id)
    }
  }
}

fn Registry.contradicts(self, change: Change) -> Bool {
  place = @places.get(change.id) else return false
  @histories[place.household].entries[place.position].change != change
}

// Adds a batch that has passed `check`, and returns the households that it's about. A repeat
// changes nothing, so a retracted change stays retracted.
pub fn Registry.add(edit self, batch: Batch) -> Set<Text> {
  claim every other: Text {
    result.has(other) or identical(@histories.get(other), (old @histories).get(other))
  }

  claim @follows(old self, batch.changes, batch.retractions)
  claim @has_kept_order(old self, batch.changes)

  // `starts` has the position of each household's first new change.
  var touched = Set<Text>(), starts = Map<Text, Size>()
  for done, change in batch.changes {
    invariant @has_added(old self, batch.changes[..done])
    invariant @has_retracted(old self, [])
    invariant @has_kept_order(old self, batch.changes[..done])

    if @places.has(change.id) { continue }
    position = @histories.get_or_insert(change.household, History.new()).add(change)
    @places[change.id] = Place { household: change.household, position }
    if @awaited.swap_remove(change.id) {
      @histories[change.household].retract(position, :in_advance)
    }

    if not batch.retractions.is_empty() { _ = starts.get_or_insert(change.household, position) }
    touched.add(change.household)
  }

  for done, id in batch.retractions {
    invariant @has_added(old self, batch.changes)
    invariant @has_retracted(old self, batch.retractions[..done])
    invariant @has_kept_order(old self, batch.changes)

    if @places.get(id) is some(place) {
      end = @histories[place.household].entries.size
      span = Span { start: starts.get(place.household) else end, end }
      @histories[place.household].retract(place.position, :in_batch(span))
      touched.add(place.household)
    } else {
      @awaited.add(id)
    }
  }

  touched
}

// ## Lemmas

// Whether this is `before` with nothing more than some changes that are retracted.
pub spec fn Registry.adds_only_retracted(self, before: Registry) -> Bool {
  (every id, place in before.places {
    @places.get(id) == place
      and identical(@entry(id)?.change, before.entry(id)?.change)
      and @entry(id)?.is_retracted() == before.entry(id)?.is_retracted()
  }) and every id, _ in @places { before.places.has(id) or @entry(id)?.is_retracted() == true }
}

pub proof fn retraction_undoes(
  before: Registry,
  between: Registry,
  after: Registry,
  change: Change,
) {
  require before.entry(change.id) is none
  require (between.follows(before, [change], []) and after.follows(between, [], [change.id]))
    or (between.follows(before, [], [change.id]) and after.follows(between, [change], []))
  claim after.adds_only_retracted(before)
}

pub proof fn retracted_changes_dont_matter(
  before: Registry,
  after: Registry,
  household: Str,
  today: time.Date,
) {
  require after.adds_only_retracted(before)
  claim after.history(household).has_same_in_force(before.history(household), today)
  claim identical(
    after.history(household).state_on(today),
    before.history(household).state_on(today),
  )

  history.only_what_counts_matters(after.history(household), before.history(household), today)
}

pub spec fn Registry.history(self, household: Str) -> History {
  @histories.get(household) else History.new()
}
