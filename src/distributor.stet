// Decides what each office is sent next. It keeps each office's backlog, so that writing a delivery
// doesn't have to search the whole registry.
import time
import ./desk { Delivery, Item }
import ./ledger { Event, Ledger }
import ./notices { Knowledge }
import ./permit { Fields, Permit }

// `behind` has the households for which the office doesn't hold its view.
pub data Backlog { permit: Permit, behind: Set<Text> = Set() }

pub type Distributor {
  pub readonly ledger: Ledger,
  pub readonly today: time.Date,
  pub readonly backlogs: Map<Text, Backlog>,
}

pub fn Distributor.new(
  take ledger: Ledger,
  permits: Map<Text, Permit>,
  today: time.Date,
) -> Distributor {
  var backlogs = Map<Text, Backlog>()
  for office, permit in permits { backlogs[office] = Backlog { permit } }
  for household in ledger.registry.histories.keys() {
    review(edit backlogs, ledger, household, today)
  }

  Distributor { ledger, today, backlogs }
}

pub fn Distributor.apply(edit self, take event: Event) {
  for household in @ledger.apply(event) { review(edit @backlogs, @ledger, household, @today) }
}

// The date may also go back, when a clock that was wrong is set right.
pub fn Distributor.set_date(edit self, today: time.Date) {
  if today == @today { return }

  for household, history in @ledger.registry.histories {
    if history.in_force(today) != history.in_force(@today) {
      review(edit @backlogs, @ledger, household, today)
    }
  }

  @today = today
}

// Puts the household in the backlog of each office that's behind on it, and takes it out of the
// rest.
fn review(edit backlogs: Map<Text, Backlog>, ledger: Ledger, household: Str, today: time.Date) {
  state = ledger.registry.histories[household].state_on(today)
  for office, edit backlog in backlogs {
    if ledger.desks.get(office)?.held(household) == backlog.permit.view(state) {
      backlog.behind.swap_remove(household)
    } else {
      backlog.behind.add(household)
    }
  }
}

pub fn Distributor.outstanding(self, office: Str) -> read Delivery? {
  @ledger.desks.get(office)?.outstanding
}

// Returns the office's next delivery, or none if it has caught up.
pub fn Distributor.compose(self, office: Str, max_notices: Size, now: Moment) -> Delivery? {
  require @outstanding(office) is none

  backlog = @backlogs[office]
  desk = @ledger.desks.get(office)
  var items = List<Item>()
  for household in backlog.behind {
    if items.size == max_notices { break }
    history = @ledger.registry.histories[household]
    known = desk?.known.get(household) else Knowledge {}
    notice = notices.translate(household, history, backlog.permit, known, @today)
      else panic("a backlog only has households with news")
    items.push(Item { notice, basis: history.in_force(@today) })
  }

  if items.is_empty() { return none }
  Delivery { number: (desk?.last_number else 0) + 1, sent_at: now, items }
}
