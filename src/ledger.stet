// All that has to outlast a restart, and the events that change it. It doesn't depend on the config
// or the date, so the same events always give the same ledger.
import bytes { Bytes }
import ./changes { Batch }
import ./desk { Delivery, Desk, Outcome }
import ./registry { Registry }

pub type Event =
  | received(Batch)
  | dispatched(office: Text, Delivery)
  | settled(office: Text, Outcome)

pub Event is Bytes { is_saved = true }

// An office has a desk from its first delivery on.
pub type Ledger { pub readonly registry: Registry, pub readonly desks: Map<Text, Desk> }

pub fn Ledger.new() -> Ledger { Ledger { registry: Registry.new(), desks: Map() } }

// Returns the households for which a notice may have become due, or stopped being due.
pub fn Ledger.apply(edit self, take event: Event) -> List<Text> {
  match take event {
    :received(batch) => @registry.add(batch).into_list()
    :dispatched(office, delivery) => {
      @desks.get_or_insert(office, Desk.new()).dispatch(delivery)
      []
    }
    :settled(office, outcome) => @desks[office].settle(outcome)
  }
}
