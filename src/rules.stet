// Rules that take several steps of the distributor. Nothing calls these functions: each plays its
// steps from any state, and is proved to return true.
part of distributor

import ./changes { Batch, Change }
import ./desk { Outcome }
import ./registry

// A change and its retraction, in either order and with no delivery between, make no difference to
// what any office should hold about any household, or to whether it's due a notice.
pub fn retraction_leaves_no_notice(
  before: Distributor,
  change: Change,
  is_retraction_first: Bool,
  office: Str,
  household: Str,
) -> Bool {
  proved require before.ledger.registry.entry(change.id) is none
  claim result

  var after = copy before
  (report, retraction) = (Batch { changes: [change] }, Batch { retractions: [change.id] })
  after.apply(:received(if is_retraction_first { retraction } else { report }))
  spec between = after.ledger.registry
  after.apply(:received(if is_retraction_first { report } else { retraction }))

  (was, now) = (before.ledger.registry, after.ledger.registry)
  history = was.histories.get(household) else return true
  backlog = before.backlogs.get(office) else return true
  proof registry.retraction_undoes(was, between, now, change)
  proof registry.retracted_changes_dont_matter(was, now, household, before.today)
  proof notices.same_changes_give_same_periods(
    now.history(household),
    history,
    backlog.permit,
    before.today,
  )
  proof backlog_goes_by_view(before, office, household)
  proof backlog_goes_by_view(after, office, household)

  now.histories[household].state_on(before.today) == history.state_on(before.today)
    and notices.view_on(now.histories[household], backlog.permit, before.today)
      == notices.view_on(history, backlog.permit, before.today)
    and after.backlogs[office].behind.has(household) == backlog.behind.has(household)
}

// A delivery that's taken clears just its own households from the office's backlog, whichever of
// them it rejects. It's never empty, so an office that keeps taking them catches up on the rest.
pub fn delivery_shortens_backlog(
  before: Distributor,
  office: Str,
  household: Str,
  max_notices: Size,
  now: Moment,
  outcome: Outcome,
) -> Bool {
  require before.outstanding(office) is none, outcome is not :recalled
  claim result

  backlog = before.backlogs.get(office) else return true
  delivery = before.compose(office, max_notices, now) else return true

  // Numbers only go up, though nothing here says so.
  if outcome is :taken_except(_) and delivery.number <= backlog.settled_at_start { return true }
  is_sent = delivery.items.any(item => item.notice.household == household)
  var after = copy before
  after.apply(:dispatched(office, delivery))
  after.apply(:settled(office, outcome))

  // The office now holds its view if it stored a notice, and otherwise what it held before.
  spec permit = backlog.permit
  prove identical(after.ledger.registry, before.ledger.registry)
  prove identical(after.backlogs.get(office)?.permit, permit)
  prove if is_sent and not outcome.rejects(household) {
    after.ledger.held(office, household) == due(before.ledger, permit, household, before.today)
  }

  prove if is_sent and outcome.rejects(household) { after.is_set_aside(office, household) }
  prove is_sent
    or identical(
      after.ledger.rejection(office, household),
      before.ledger.rejection(office, household),
    )
  prove is_sent
    or identical(after.ledger.held(office, household), before.ledger.held(office, household))

  was_behind = backlog.behind.has(household)
  is_behind = after.backlogs[office].behind.has(household)

  proof backlog_goes_by_view(before, office, household)
  proof backlog_goes_by_view(after, office, household)
  is_behind == (was_behind and not is_sent)
}

// The Distributor's claim, for one office and one household.
proof fn backlog_goes_by_view(state: Distributor, office: Str, household: Str) {
  claim if state.backlogs.get(office) is some(backlog) {
    backlog.behind.has(household)
      == (state.ledger.registry.histories.has(household)
        and state.ledger.held(office, household)
          != due(state.ledger, backlog.permit, household, state.today)
        and not state.is_set_aside(office, household))
  }
}
