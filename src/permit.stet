// What one office may know.
import time
import ./changes { Address, Household, Name }

// A whole town, or with `district`, only that part of it.
pub data Area { town: Name, district: Name? = none }

pub data Permit { territory: List<Area>, fields: List<Name>, periods_from: time.Date? = none }

// Returns the first day that the office's periods cover, or none if they cover no day yet.
pub fn Permit.first_day(self, today: time.Date) -> time.Date? {
  from = try @periods_from
  if from <= today { from } else { none }
}

// A household as an office sees it.
pub type Fields = Map<Text, Text>

pub fn Permit.covers(self, address: Address) -> Bool {
  claim result == any area in @territory {
    area.town == address.town and (area.district is none or area.district == address.district)
  }

  for area in @territory {
    if area.town != address.town { continue }
    if area.district is none or area.district == address.district { return true }
  }

  false
}

pub spec fn Permit.allows(self, shown: Fields?) -> Bool {
  fields = shown else return true
  every name, _ in fields {
    any permitted in @fields { permitted == name }
  }
}

// Returns what the office should hold about a household, or none if it shouldn't know of it.
pub fn Permit.view(self, state: Household?) -> Fields? {
  claim (result is not none) == (state is some(household) and @covers(household.address))

  // The office sees each field on its list as the registry has it.
  claim if result is some(seen) and state is some(household) {
    every name in @fields { seen.get(name) == household.field(name) }
  }

  // It sees no other field.
  claim @allows(result)

  // Even the order of the fields comes from the list.
  claim if result is some(seen) and state is some(household) {
    identical(seen, picked(household, @fields))
  }

  household = try state
  if not @covers(household.address) { return none }

  var seen = Map<Text, Text>()
  for done, name in @fields {
    invariant identical(seen, picked(household, @fields[..done]))

    if household.field(name) is some(value) { seen[name] = value }
  }

  seen
}

// These fields of a household, in this order. To a proof, it's none if the Map would be too large.
pub spec fn picked(household: Household, names: [Name]) -> Fields? {
  name = names.last() else return Map<Text, Text>()
  with_field(try picked(household, names[..names.size - 1]), name, household.field(name))
}

fn with_field(fields: Fields, name: Str, value: Text?) -> Fields? {
  var more = copy fields
  if value is some(text) { more[name] = text }
  more
}

pub proof fn same_fields_give_one_view(a: Household, b: Household, names: [Name]) {
  require every name in names { a.field(name) == b.field(name) }
  claim identical(picked(a, names), picked(b, names))
}

// Leaving fields off the list can't make two households look different.
pub proof fn fewer_fields_show_less(wide: Permit, narrow: Permit, a: Household?, b: Household?) {
  require identical(narrow.territory, wide.territory)
  require every name in narrow.fields { wide.fields.has(name) }
  claim if wide.view(a) == wide.view(b) { identical(narrow.view(a), narrow.view(b)) }

  if a is some(first)
      and b is some(second)
      and (every name in narrow.fields { first.field(name) == second.field(name) }) {
    same_fields_give_one_view(first, second, narrow.fields)
  }
}
