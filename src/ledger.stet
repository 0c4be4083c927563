// All that has to outlast a restart, and the events that change it. It doesn't depend on the config
// or the date, so the same events always give the same ledger.
import bytes { Bytes }
import ./changes { Batch }
import ./desk { Delivery, Desk, Outcome, Rejection }
import ./notices { Knowledge, View }
import ./permit { Permit }
import ./registry { Registry }

pub type Event =
  | received(Batch)
  | dispatched(office: Text, Delivery)
  | settled(office: Text, Outcome)
  | fell_out_of_step(office: Text)
  // The office no longer needs a notice of these households.
  | ended_rejections(office: Text, households: List<Text>)
  // A snapshot has these in place of the deliveries that have been settled.
  | resumed(office: Text, last_number: Int, outstanding: Delivery?)
  | remembered(office: Text, household: Text, Knowledge)
  | rejected(office: Text, household: Text, Rejection)
  | had_permit(office: Text, Permit)

pub Event is Bytes { is_saved = true }

// An office has a desk from its first delivery on.
pub type Ledger { pub readonly registry: Registry, pub readonly desks: Map<Text, Desk> }

pub fn Ledger.new() -> Ledger { Ledger { registry: Registry.new(), desks: Map() } }

pub fn Ledger.held(self, office: Str, household: Str) -> View {
  @desks.get(office)?.held(household) else View {}
}

pub fn Ledger.rejection(self, office: Str, household: Str) -> read Rejection? {
  @desks.get(office)?.rejections.get(household)
}

// An office that has no desk yet knows nothing.
pub spec fn Ledger.desk(self, office: Str) -> Desk { @desks.get(office) else Desk.new() }

// Whether this is what the event makes of `before`. Apart from a snapshot, only a delivery that was
// taken changes what an office is known to hold.
pub spec fn Ledger.follows(self, before: Ledger, event: Event) -> Bool {
  match event {
    :received(batch) => identical(@desks, before.desks)
      and @registry.follows(before.registry, batch.changes, batch.retractions)
    :dispatched(office, delivery) => @differs_only_at(office, before)
      and @desk(office).has_outstanding(before.desk(office), delivery.number, delivery)
    :settled(office, outcome) =>
      @differs_only_at(office, before) and @desk(office).has_settled(before.desk(office), outcome)
    :fell_out_of_step(office) =>
      @differs_only_at(office, before) and @desk(office).has_fallen_out_of_step(before.desk(office))
    :ended_rejections(office, households) => @differs_only_at(office, before)
      and @desk(office).has_ended_rejections(before.desk(office), households)
    :resumed(office, last_number, outstanding) => @differs_only_at(office, before)
      and @desk(office).has_outstanding(before.desk(office), last_number, outstanding)
    :remembered(office, household, knowledge) =>
      @differs_only_at(office, before) and identical(@desk(office).known.get(household), knowledge)
    :rejected(office, household, rejection) =>
      @differs_only_at(office, before) and identical(@rejection(office, household), rejection)
    :had_permit(office, permit) => @differs_only_at(office, before)
      and @desk(office).has_kept_permits(before.desk(office))
      and @desk(office).permits.has(permit)
  }
}

spec fn Ledger.differs_only_at(self, office: Str, before: Ledger) -> Bool {
  identical(@registry, before.registry) and every other: Text {
    other == office or identical(@desks.get(other), before.desks.get(other))
  }
}

// Returns the households for which a notice may have become due, or stopped being due.
pub fn Ledger.apply(edit self, take event: Event) -> List<Text> {
  claim @follows(old self, old event)

  claim every other: Text {
    result.has(other)
      or identical(@registry.histories.get(other), (old @registry.histories).get(other))
  }

  claim every office: Text, other: Text {
    result.has(other)
      or (identical(@held(office, other), (old self).held(office, other))
        and identical(@rejection(office, other), (old self).rejection(office, other)))
  }

  match take event {
    :received(batch) => @registry.add(batch).into_list()
    :dispatched(office, delivery) => {
      @desks.get_or_insert(office, Desk.new()).dispatch(delivery)
      []
    }
    :settled(office, outcome) => @desks[office].settle(outcome)
    :fell_out_of_step(office) => {
      @desks[office].mark_out_of_step()
      []
    }
    :ended_rejections(office, households) => {
      @desks[office].end_rejections(households)
      households
    }
    :resumed(office, last_number, outstanding) => {
      @desks.get_or_insert(office, Desk.new()).resume(last_number, outstanding)
      []
    }
    :remembered(office, household, knowledge) => {
      @desks[office].remember(household, knowledge)
      [household]
    }
    :rejected(office, household, rejection) => {
      @desks[office].note_rejection(household, rejection)
      [household]
    }
    :had_permit(office, permit) => {
      _ = @desks[office].file_permit(permit)
      []
    }
  }
}

// Passes on events that rebuild this ledger.
pub fn Ledger.snapshot(self, put: fn(Event)) {
  for _, history in @registry.histories {
    for batch in take history.batches() { put(:received(batch)) }
  }

  put(:received(Batch { retractions: @registry.awaited.keys() }))

  for office, desk in @desks {
    put(:resumed(office, desk.last_number, desk.outstanding))
    if desk.is_out_of_step { put(:fell_out_of_step(office)) }
    for permit in desk.permits { put(:had_permit(office, permit)) }
    for household, knowledge in desk.known { put(:remembered(office, household, knowledge)) }
    for household, rejection in desk.rejections { put(:rejected(office, household, rejection)) }
  }
}
