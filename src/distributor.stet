// Decides what each office is sent next. It keeps each office's backlog, so that writing a delivery
// doesn't have to search the whole registry.
part rules

import time
import ./desk { Delivery, Item, Rejection }
import ./ledger { Event, Ledger }
import ./notices { Knowledge, View }
import ./permit { Permit }

pub data Backlog {
  permit: Permit,
  // The last delivery that was settled before this distributor started.
  settled_at_start: Int,
  // The households for which the office doesn't hold its view, apart from those set aside.
  behind: Set<Text> = Set(),
  // Those that it rejected, but for which it now holds its view.
  needless: Set<Text> = Set(),
}

// A household is set aside if the office has rejected this very view of it since the start.
fn sets_aside(rejection: Rejection?, view: View, settled_at_start: Int) -> Bool {
  rejection is some(last) and last.number > settled_at_start and last.view() == view
}

pub type Distributor {
  pub readonly ledger: Ledger,
  pub readonly today: time.Date,
  pub readonly backlogs: Map<Text, Backlog>,
}
  // A backlog never misses a household, and never has one too many.
  claim every household: Text { is_reviewed(@backlogs, @ledger, household, @today) }

// What an office should hold.
spec fn due(ledger: Ledger, permit: Permit, household: Str, today: time.Date) -> View {
  history = ledger.registry.histories.get(household) else return View {}
  notices.due_view(history, permit, today)
}

spec fn is_reviewed(
  backlogs: Map<Text, Backlog>,
  ledger: Ledger,
  household: Str,
  today: time.Date,
) -> Bool {
  every office, backlog in backlogs {
    if ledger.registry.histories.has(household) {
      backlog.is_right_for(ledger, office, household, due(ledger, backlog.permit, household, today))
    } else {
      not backlog.behind.has(household) and not backlog.needless.has(household)
    }
  }
}

spec fn Backlog.is_right_for(
  self,
  ledger: Ledger,
  office: Str,
  household: Str,
  view: View,
) -> Bool {
  (is_current, rejection) =
    (ledger.held(office, household) == view, ledger.rejection(office, household))
  @behind.has(household) == (not is_current and not sets_aside(rejection, view, @settled_at_start))
    and @needless.has(household) == (is_current and rejection is not none)
}

spec fn has_same_terms(a: Map<Text, Backlog>, b: Map<Text, Backlog>) -> Bool {
  every office: Text {
    identical(a.get(office)?.permit, b.get(office)?.permit)
      and a.get(office)?.settled_at_start == b.get(office)?.settled_at_start
  }
}

pub fn Distributor.new(
  take ledger: Ledger,
  permits: Map<Text, Permit>,
  today: time.Date,
) -> Distributor {
  claim result.today == today and identical(result.ledger, old ledger)
  claim every office: Text {
    identical(result.backlogs.get(office)?.permit, permits.get(office))
  }

  claim every office, backlog in result.backlogs {
    backlog.settled_at_start == result.ledger.desk(office).last_settled()
  }

  var backlogs = Map<Text, Backlog>()
  for office, permit in permits {
    invariant every _, backlog in backlogs {
      backlog.behind.is_empty() and backlog.needless.is_empty()
    }

    settled_at_start = ledger.desks.get(office)?.last_settled() else 0
    backlogs[office] = Backlog { permit, settled_at_start }
  }

  for household, _ in ledger.registry.histories {
    invariant every other: Text {
      _rest.has(other) or is_reviewed(backlogs, ledger, other, today)
    }

    review(edit backlogs, ledger, household, today)
  }

  Distributor { ledger, today, backlogs }
}

pub fn Distributor.apply(edit self, take event: Event) {
  claim @ledger.follows(old @ledger, old event)
  claim @today == old @today and has_same_terms(@backlogs, old @backlogs)

  touched = @ledger.apply(event)
  for at, household in touched {
    invariant every other: Text {
      touched[at..].has(other) or is_reviewed(@backlogs, @ledger, other, @today)
    }

    review(edit @backlogs, @ledger, household, @today)
  }
}

// The date may also go back, when a clock that was wrong is set right.
pub fn Distributor.set_date(edit self, today: time.Date) {
  claim @today == today and has_same_terms(@backlogs, old @backlogs)
  claim identical(@ledger, old @ledger)

  if today == @today { return }

  // Periods begin on `periods_from` even for a household that has no change then.
  has_crossed_first_day = @backlogs.any(
    (_, backlog) => backlog.permit.first_day(today) != backlog.permit.first_day(@today)
  )
  for household, history in @ledger.registry.histories {
    invariant every other: Text {
      is_reviewed(@backlogs, @ledger, other, if _rest.has(other) { @today } else { today })
    }

    if has_crossed_first_day or history.in_force(today) != history.in_force(@today) {
      review(edit @backlogs, @ledger, household, today)
    }
  }

  @today = today
}

// Puts the household in the backlog of each office that's behind on it, and takes it out of the
// rest.
fn review(edit backlogs: Map<Text, Backlog>, ledger: Ledger, household: Str, today: time.Date) {
  claim is_reviewed(backlogs, ledger, household, today)
  claim every office: Text { backlogs.has(office) == (old backlogs).has(office) }
  claim every office, backlog in backlogs {
    was = (old backlogs)[office]
    identical(backlog.permit, was.permit)
      and backlog.settled_at_start == was.settled_at_start
      and every other: Text {
        other == household
          or (backlog.behind.has(other) == was.behind.has(other)
            and backlog.needless.has(other) == was.needless.has(other))
      }
  }

  // Each view is what `notices.view_on` returns. But that would work out the household's state
  // again for every office, in a loop that runs for each office and each household.
  history = ledger.registry.histories[household]
  state = history.state_on(today)
  for office, edit backlog in backlogs {
    invariant every name, done in backlogs {
      _rest.has(name)
        or done.is_right_for(ledger, name, household, notices.due_view(history, done.permit, today))
    }

    periods = notices.periods_on(history, backlog.permit, today)
    view = View { fields: backlog.permit.view(state), periods }
    is_current = ledger.held(office, household) == view
    rejection = ledger.rejection(office, household)
    if is_current or sets_aside(rejection, view, backlog.settled_at_start) {
      backlog.behind.swap_remove(household)
    } else {
      backlog.behind.add(household)
    }

    if is_current and rejection is not none {
      backlog.needless.add(household)
    } else {
      backlog.needless.swap_remove(household)
    }
  }
}

pub fn Distributor.outstanding(self, office: Str) -> read Delivery? {
  @ledger.desks.get(office)?.outstanding
}

spec fn Distributor.is_set_aside(self, office: Str, household: Str) -> Bool {
  backlog = @backlogs.get(office) else return false
  @ledger.rejection(office, household) is some(rejection)
    and rejection.number > backlog.settled_at_start
    and rejection.view() == due(@ledger, backlog.permit, household, @today)
}

// Returns the office's next delivery, or none if it has caught up on all that it will take.
pub fn Distributor.compose(
  self,
  office: Str,
  max_notices: Size,
  now: Moment,
  with_previous: Bool = false,
) -> Delivery? {
  require @outstanding(office) is none

  // Every notice is news to the office, and shows it just its view of that household today.
  claim if result is some(delivery) {
    every item in delivery.items {
      identical(
        item.notice.view(),
        due(@ledger, @backlogs[office].permit, item.notice.household, @today),
      ) and @ledger.held(office, item.notice.household) != item.notice.view()
    }
  }

  // Each is worded for what this office knows, and notes the changes that it's based on.
  claim if result is some(delivery) {
    every item in delivery.items {
      @ledger.registry.histories.get(item.notice.household) is some(history)
        and item.basis == history.in_force(@today)
        and identical(
          notices.translate(
            item.notice.household,
            history,
            @backlogs[office].permit,
            @ledger.desk(office).known.get(item.notice.household) else Knowledge {},
            @today,
            @ledger.desk(office).told_under(item.notice.household),
            with_previous,
          ),
          item.notice,
        )
    }
  }

  claim if result is some(delivery) { delivery.permit == @backlogs[office].permit }

  // No notice has a field that isn't on the office's list.
  claim if result is some(delivery) {
    every item in delivery.items { item.notice.is_allowed_by(@backlogs[office].permit) }
  }

  // It's never empty, as that's how a recall looks, and it has one notice at most for a household.
  claim if result is some(delivery) {
    1 <= delivery.items.size <= max_notices and delivery.has_no_household_twice()
  }

  // What it has rejected since the start takes no room from another household.
  claim if result is some(delivery) {
    every item in delivery.items { not @is_set_aside(office, item.notice.household) }
  }

  // There's nothing to send only if the office holds exactly its view of every other household.
  claim if result is none and max_notices > 0 {
    every household, _ in @ledger.registry.histories {
      @ledger.held(office, household) == due(@ledger, @backlogs[office].permit, household, @today)
        or @is_set_aside(office, household)
    }
  }

  backlog = @backlogs[office]
  desk = @ledger.desks.get(office)
  var items = List<Item>()
  for household in backlog.behind {
    invariant every item in items {
      backlog.behind.has(item.notice.household) and not _rest.has(item.notice.household)
    }

    invariant every later in 0..items.size {
      every earlier in 0..later {
        items[earlier].notice.household != items[later].notice.household
      }
    }

    invariant every item in items {
      identical(item.notice.view(), due(@ledger, backlog.permit, item.notice.household, @today))
        and @ledger.held(office, item.notice.household) != item.notice.view()
    }

    invariant every item in items {
      @ledger.registry.histories.get(item.notice.household) is some(history)
        and item.basis == history.in_force(@today)
        and identical(
          notices.translate(
            item.notice.household,
            history,
            backlog.permit,
            @ledger.desk(office).known.get(item.notice.household) else Knowledge {},
            @today,
            @ledger.desk(office).told_under(item.notice.household),
            with_previous,
          ),
          item.notice,
        )
    }

    if items.size == max_notices { break }
    history = @ledger.registry.histories[household]
    known = desk?.known.get(household) else Knowledge {}
    told_under = desk?.told_under(household)
    prove identical(known.view(), @ledger.held(office, household))
    notice = notices.translate(
      household, history, backlog.permit, known, @today, told_under, with_previous,
    ) else panic("a backlog only has households with news")
    items.push(Item { notice, basis: history.in_force(@today) })
  }

  prove every item in items { not @is_set_aside(office, item.notice.household) } by {
    backlog_goes_by_view(self, office, item.notice.household)
  }

  if items.is_empty() { return none }
  Delivery { number: (desk?.last_number else 0) + 1, sent_at: now, items, permit: backlog.permit }
}
