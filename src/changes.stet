// What the registry reports, and the JSON that it arrives in.
import format
import json { Json }
import time

pub type Name = Text where not it.is_blank(), "can't be blank"

pub data Address { town: Name, district: Name? = none, postcode: Name, street: Name }

// The name of a field that isn't part of the address, such as "members". The address can only be
// replaced whole, by a move.
pub type DetailName = Text
  where not it.is_blank(), "can't be blank",
    it != "town" and it != "district" and it != "postcode" and it != "street",
    "belongs to the address"

pub data Household { address: Address, details: Map<DetailName, Text> = Map() }

pub data Move { address: Address }

// A detail whose value is none is removed.
pub data Update { details: Map<DetailName, Text?> }

pub type Effect = register(Household) | move(Move) | update(Update) | deregister

Effect is Json { tag = :member("type") }

// A change takes effect at the start of its date.
pub data Change { id: Name, household: Name, date: time.Date, effect: format.Flat<Effect> }

// The contents of one file from the registry. `retractions` has the ids of changes that were wrong.
pub data Batch { changes: List<Change> = [], retractions: List<Name> = [] }

pub Batch is Json

pub fn Batch.parse(source: [u8]) -> Batch { json.decode_strict<Batch>(source) }

pub fn Household.field(self, name: Str) -> Text? {
  match name {
    "town" => @address.town
    "district" => @address.district
    "postcode" => @address.postcode
    "street" => @address.street
    else => @details.get(name)
  }
}

// Whether this has anything to say about a field, even if that's to remove it.
pub spec fn Effect.sets(self, name: Str) -> Bool {
  match self {
    :register(_) => true
    :move(_) => name is "town" | "district" | "postcode" | "street"
    :update(update) => update.details.has(name)
    :deregister => false
  }
}

// What this says of a field that it sets.
pub spec fn Effect.value_of(self, name: Str) -> Text? {
  match self {
    :register(household) => household.address.part(name) else household.details.get(name)
    :move(move) => move.address.part(name)
    :update(update) => update.details.get(name) else none
    :deregister => none
  }
}

pub spec fn Address.part(self, name: Str) -> Text? {
  if name == "town" { return @town }
  if name == "district" { return @district }
  if name == "postcode" { return @postcode }
  if name == "street" { return @street }
  none
}

// None stands for a household that isn't registered, which only a registration can change.
pub fn Effect.apply(self, edit state: Household?) {
  claim (state is not none)
    == (self is :register(_) or (old state is not none and self is not :deregister))

  // It sets the fields that it names, and leaves the rest.
  claim every name: Text {
    if state is some(household) {
      household.field(name) == if @sets(name) { @value_of(name) } else { (old state)?.field(name) }
    }
  }

  // Only a registration or a move touches the address, and a move nothing else.
  claim if state is some(household) {
    match self {
      :register(registered) => identical(household, registered)
      :move(move) =>
        household.address == move.address and identical(household.details, (old state)?.details)
      else => household.address == (old state)?.address
    }
  }

  match self {
    :register(household) => state = household
    :move(move) => if edit state is some(household) { household.address = move.address }
    :update(update) => if edit state is some(household) {
      for name, value in update.details {
        if value is some(text) {
          household.details[name] = text
        } else {
          household.details.swap_remove(name)
        }
      }
    }
    :deregister => state = none
  }
}
