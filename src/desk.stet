// What one office has acknowledged, and the delivery that it hasn't yet.
import ./notices { Knowledge, Notice, View }
import ./periods { Period }
import ./permit { Fields, Permit }

// `basis` becomes the office's Knowledge if it takes the notice, and isn't sent.
pub data Item { notice: Notice, basis: List<Size> }

// An office's deliveries are numbered from 1, with no gaps. A copy of the data folder can use a
// number again, but not a stamp. `permit` is the one that it was written for, and isn't sent. Older
// journals have neither a stamp nor a permit.
pub data Delivery {
  number: Int,
  sent_at: Moment,
  items: List<Item>,
  stamp: Text? = none,
  permit: Permit? = none,
}

pub spec fn Delivery.has_no_household_twice(self) -> Bool {
  every later in 0..@items.size {
    every earlier in 0..later {
      @items[earlier].notice.household != @items[later].notice.household
    }
  }
}

// How a delivery ended. If it was recalled, the office has promised never to take it.
pub type Outcome = taken | recalled | taken_except(rejected: Set<Text>)

pub fn Outcome.rejects(self, household: Str) -> Bool {
  self is :taken_except(rejected) and rejected.has(household)
}

// A notice that the office didn't store, and the number of its delivery.
pub data Rejection { number: Int, fields: Fields?, periods: List<Period> = [] }

pub fn Rejection.view(self) -> View { View { fields: @fields, periods: @periods } }

// An office is out of step once it has shown that it has another body under the outstanding number.
pub type Desk {
  pub readonly known: Map<Text, Knowledge> = Map(),
  pub readonly last_number: Int = 0,
  pub readonly outstanding: Delivery? = none,
  pub readonly is_out_of_step: Bool = false,
  pub readonly rejections: Map<Text, Rejection> = Map(),
  // Each permit that the office has taken a delivery under, so that no household needs a copy.
  pub readonly permits: List<Permit> = [],
}

pub fn Desk.new() -> Desk { Desk {} }

pub fn Desk.resume(edit self, last_number: Int, take outstanding: Delivery?) {
  @last_number = last_number
  @outstanding = outstanding
}

pub fn Desk.remember(edit self, household: Str, take knowledge: Knowledge) {
  @known[household] = knowledge
}

// Returns the permit's position, which never changes.
pub fn Desk.file_permit(edit self, permit: Permit) -> Size {
  claim @permits.get(result) == permit
  claim @has_kept_permits(old self) and identical(self, Desk { ..old self, permits: @permits })

  if @permits.find(permit) is some(position) { return position }
  @permits.push(permit)
  @permits.size - 1
}

pub spec fn Desk.has_kept_permits(self, before: Desk) -> Bool {
  every at, permit in before.permits { @permits.get(at) == permit }
}

// Returns the permit that the office had for the last notice that it took of this household.
pub fn Desk.told_under(self, household: Str) -> read Permit? {
  @permits.get(try @known.get(household)?.permit_at)
}

pub fn Desk.note_rejection(edit self, household: Str, take rejection: Rejection) {
  @rejections[household] = rejection
}

pub fn Desk.end_rejections(edit self, households: [Text]) {
  claim @has_ended_rejections(old self, households)

  for household in households { @rejections.swap_remove(household) }
}

// Whether this is `before` without the rejections of just these households.
pub spec fn Desk.has_ended_rejections(self, before: Desk, households: [Text]) -> Bool {
  identical(self, Desk { ..before, rejections: @rejections }) and every other: Text {
    if households.has(other) {
      not @rejections.has(other)
    } else {
      identical(@rejections.get(other), before.rejections.get(other))
    }
  }
}

pub fn Desk.last_settled(self) -> Int {
  if @outstanding is none { @last_number } else { @last_number - 1 }
}

pub fn Desk.mark_out_of_step(edit self) { @is_out_of_step = true }

// Whether this is `before` with that mark, which settles nothing.
pub spec fn Desk.has_fallen_out_of_step(self, before: Desk) -> Bool {
  identical(self, Desk { ..before, is_out_of_step: true })
}

pub fn Desk.held(self, household: Str) -> View { @known.get(household)?.view() else View {} }

// Whether this is `before` with another delivery under way, which tells the office nothing yet.
pub spec fn Desk.has_outstanding(self, before: Desk, number: Int, delivery: Delivery?) -> Bool {
  identical(self, Desk { ..before, last_number: number, outstanding: delivery })
}

// A notice depends on what the office holds, which isn't certain while a delivery is outstanding.
// So there's only one at a time.
pub fn Desk.dispatch(edit self, take delivery: Delivery) {
  require @outstanding is none and delivery.number == @last_number + 1

  @last_number = delivery.number
  @outstanding = delivery
}

// Whether this is `before` once its delivery has ended. If the office took it, each household in it
// is known as its notice says, or as before if that was rejected. Nothing else is recorded, and
// after a recall nothing at all.
pub spec fn Desk.has_settled(self, before: Desk, outcome: Outcome) -> Bool {
  delivery = before.outstanding else return false
  if @outstanding is not none or @last_number != before.last_number { return false }
  if @is_out_of_step or not @has_kept_permits(before) { return false }
  if outcome is :recalled {
    return identical(@known, before.known) and identical(@rejections, before.rejections)
  }

  @has_recorded(before, delivery, outcome, delivery.items.size)
}

// Whether this is `before` with what became of the first `count` notices.
spec fn Desk.has_recorded(
  self,
  before: Desk,
  delivery: Delivery,
  outcome: Outcome,
  count: Int,
) -> Bool {
  0 <= count <= delivery.items.size
    and (if delivery.has_no_household_twice() {
      every at in 0..count {
        item = delivery.items[at]
        household = item.notice.household
        if outcome.rejects(household) {
          identical(@known.get(household), before.known.get(household))
            and @rejections.get(household) is some(rejection)
            and rejection.number == delivery.number
            and identical(rejection.view(), item.notice.view())
        } else {
          @known.get(household) is some(known)
            and identical(known.fields, item.notice.fields)
            and identical(known.periods, item.notice.periods)
            and known.basis == item.basis
            and @told_under(household) == delivery.permit
            and not @rejections.has(household)
        }
      }
    })
    and every other: Text {
      (any at in 0..count { delivery.items[at].notice.household == other })
        or @is_same_for(other, before)
    }
}

spec fn Desk.is_same_for(self, household: Str, before: Desk) -> Bool {
  identical(@known.get(household), before.known.get(household))
    and identical(@rejections.get(household), before.rejections.get(household))
}

// Ends the outstanding delivery, and returns the households that it was about, unless it was
// recalled.
pub fn Desk.settle(edit self, outcome: Outcome) -> List<Text> {
  claim @has_settled(old self, outcome)
  claim every other: Text { result.has(other) or @is_same_for(other, old self) }

  delivery = @outstanding.take() else panic("only an outstanding delivery is settled")
  @is_out_of_step = false
  if outcome is :recalled { return [] }

  permit_at: Size? = if delivery.permit is some(permit) { @file_permit(permit) } else { none }
  for done, item in delivery.items {
    invariant @has_recorded(old self, delivery, outcome, done)

    Notice { household, fields, periods, .. } = item.notice
    if outcome.rejects(household) {
      @note_rejection(household, Rejection {
        number: delivery.number,
        fields,
        periods: periods else [],
      })
    } else {
      @remember(household, Knowledge { fields, basis: item.basis, permit_at, periods })
      @rejections.swap_remove(household)
    }
  }

  delivery.items.map(item => item.notice.household)
}
