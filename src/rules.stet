// Rules that take several steps of the distributor. Nothing calls these functions: each plays its
// steps from any state, and is proved to return true.
part of distributor

import ./changes { Batch, Change }
import ./registry

// A change that's reported and then retracted, with no delivery between, makes no difference to
// what any office should hold about any household, or to whether it's due a notice.
pub fn retraction_leaves_no_notice(
  before: Distributor,
  change: Change,
  office: Str,
  household: Str,
) -> Bool {
  proved require before.ledger.registry.entry(change.id) is none
  claim result

  var after = copy before
  after.apply(:received(Batch { changes: [change] }))
  spec reported = after.ledger.registry
  after.apply(:received(Batch { retractions: [change.id] }))

  (was, now) = (before.ledger.registry, after.ledger.registry)
  history = was.histories.get(household) else return true
  backlog = before.backlogs.get(office) else return true
  proof registry.retraction_undoes(was, reported, now, change)
  proof registry.retracted_changes_dont_matter(was, now, household, before.today)

  now.histories[household].state_on(before.today) == history.state_on(before.today)
    and after.backlogs[office].behind.has(household) == backlog.behind.has(household)
}

// A delivery that's taken clears just its own households from the office's backlog. It's never
// empty, so an office that keeps taking them catches up.
pub fn delivery_shortens_backlog(
  before: Distributor,
  office: Str,
  max_notices: Size,
  now: Moment,
) -> ProofOnly<Bool> {
  require before.outstanding(office) is none
  claim result

  delivery = before.compose(office, max_notices, now) else return proof_only(true)
  var after = copy before
  after.apply(:dispatched(office, copy delivery))
  after.apply(:settled(office, :taken))

  // The office now holds what each notice said, and about the other households what it did before.
  prove identical(after.ledger.registry, before.ledger.registry)
  prove every item in delivery.items {
    identical(after.ledger.held(office, item.notice.household), item.notice.fields)
  }

  prove every household: Text {
    (any item in delivery.items { item.notice.household == household })
      or identical(after.ledger.held(office, household), before.ledger.held(office, household))
  }

  proof_only(
    every household: Text {
      after.backlogs[office].behind.has(household)
        == (before.backlogs[office].behind.has(household)
          and not any item in delivery.items { item.notice.household == household })
    }
  )
}
