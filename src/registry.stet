// The history of every household, and which batches may be added to it.
import ./changes { Batch, Change }
import ./history { History }

data Place { household: Text, position: Size }

// `places` says where each change is, by its id.
pub type Registry {
  pub readonly histories: Map<Text, History> = Map(),
  places: Map<Text, Place> = Map(),
}

pub fn Registry.new() -> Registry { Registry {} }

// Each case holds the id of a change.
pub type Refusal = id_reused(Text) | never_registered(Text) | nothing_to_retract(Text)

pub Refusal is Shown {
  fn text(self) -> LogLine {
    match self {
      :id_reused(id) => "another change already has the id {id}"
      :never_registered(id) => "the change {id} is for a household that was never registered"
      :nothing_to_retract(id) => "there's no change {id} to retract"
    }
  }
}

// Fails if the batch doesn't fit what the registry has reported so far. Repeats are fine.
pub fn Registry.check(self, batch: Batch) fails Refusal {
  var firsts = Map<Text, Size>(), registered = Set<Text>()
  for at, change in batch.changes {
    first = firsts.get_or_insert(change.id, at)
    if change != batch.changes[first] or @contradicts(change) { fail Refusal.id_reused(change.id) }
    if change.effect.value is :register(_) { registered.add(change.household) }
  }

  for change in batch.changes {
    if not @histories.has(change.household) and not registered.has(change.household) {
      fail Refusal.never_registered(change.id)
    }
  }

  for id in batch.retractions {
    if not @places.has(id) and not firsts.has(id) { fail Refusal.nothing_to_retract(id) }
  }
}

fn Registry.contradicts(self, change: Change) -> Bool {
  place = @places.get(change.id) else return false
  @histories[place.household].entries[place.position].change != change
}

// Adds a batch that has passed `check`, and returns the households that it's about. A repeat
// changes nothing, so a retracted change stays retracted.
pub fn Registry.add(edit self, batch: Batch) -> Set<Text> {
  claim every other: Text {
    result.has(other) or identical(@histories.get(other), (old @histories).get(other))
  }

  var touched = Set<Text>()
  for change in batch.changes {
    if @places.has(change.id) { continue }
    position = @histories.get_or_insert(change.household, History.new()).add(change)
    @places[change.id] = Place { household: change.household, position }
    touched.add(change.household)
  }

  for id in batch.retractions {
    place = @places.get(id) else panic("the batch was checked")
    @histories[place.household].retract(place.position)
    touched.add(place.household)
  }

  touched
}
