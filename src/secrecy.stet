// The proof that a notice doesn't depend on what's hidden from its office. The program calls none
// of this.
part of notices

import ./changes { Address, Effect }
import ./permit { same_fields_give_one_view }

// ## What an office can't tell apart

// All places outside the territory are alike.
spec fn are_alike_places(permit: Permit, a: Address, b: Address) -> Bool {
  permit.covers(a) == permit.covers(b)
    and if permit.covers(a) {
      every name in permit.fields { a.part(name) == b.part(name) }
    }
}

spec fn are_alike_households(permit: Permit, a: Household?, b: Household?) -> Bool {
  first = a else return b is none
  second = b else return false
  are_alike_places(permit, first.address, second.address)
    and every name in permit.fields { first.details.get(name) == second.details.get(name) }
}

spec fn are_alike_effects(permit: Permit, a: Effect, b: Effect) -> Bool {
  match a {
    :register(first) => b is :register(second) and are_alike_households(permit, first, second)
    :move(first) => b is :move(second) and are_alike_places(permit, first.address, second.address)
    :update(first) => b is :update(second)
      and every name in permit.fields { first.details.get(name) == second.details.get(name) }
    :deregister => b is :deregister
  }
}

// Each change is a secret in both histories, and then its date and whether it counts may differ. Or
// else it's the same in both, but for hidden fields and places.
pub spec fn are_alike(permit: Permit, a: History, b: History) -> Bool {
  a.entries.size == b.entries.size and every at in 0..a.entries.size {
    is_secret(a, permit, at) == is_secret(b, permit, at)
      and if not is_secret(a, permit, at) {
        a.entries[at].change.date == b.entries[at].change.date
          and a.entries[at].retraction == b.entries[at].retraction
          and are_alike_effects(permit, a.effect(at), b.effect(at))
      }
  }
}

// ## The rule

// An office that was told the same about two such households gets the same notice for each, or
// none. If its permit has been edited since, they also have to be alike in the territory that it
// had.
pub fn notice_hides_secrets(
  household: Str,
  permit: Permit,
  told_under: Permit?,
  a: History,
  known_a: Knowledge,
  b: History,
  known_b: Knowledge,
  today: time.Date,
  with_previous: Bool,
) -> Bool {
  proved require are_alike(permit, a, b), identical(known_a.fields, known_b.fields)
  proved require identical(known_a.periods, known_b.periods)
  proved require without_secrets(a, permit, known_a.basis)
    == without_secrets(b, permit, known_b.basis)
  proved require are_alike(less_struck_off(told_under, permit), a, b)
  proved require without_secrets(a, less_struck_off(told_under, permit), known_a.basis)
    == without_secrets(b, less_struck_off(told_under, permit), known_b.basis)
  claim result

  (now_a, now_b) = (a.in_force(today), b.in_force(today))
  proof same_changes_count(permit, a, b, today)
  line_up(permit, a, now_a, b, now_b)
  line_up(permit, a, known_a.basis, b, known_b.basis)
  correct_alike(permit, told_under, a, known_a, b, known_b, today)

  first = translate(household, a, permit, known_a, today, told_under, with_previous)
  second = translate(household, b, permit, known_b, today, told_under, with_previous)
  prove identical(permit.view(a.state_on(today)), view_of(a, permit, now_a))
  prove identical(permit.view(b.state_on(today)), view_of(b, permit, now_b))

  // The flag is the hard part, and the proof is steadier if it comes first.
  prove if first is some(one) and second is some(other) { one.is_correction == other.is_correction }
  first == second
}

// ## Steps

proof fn alike_households_have_one_view(permit: Permit, a: Household?, b: Household?) {
  require are_alike_households(permit, a, b)
  claim identical(permit.view(a), permit.view(b))

  if a is some(first) and b is some(second) and permit.covers(first.address) {
    same_fields_give_one_view(first, second, permit.fields)
  }
}

fn apply_alike(
  permit: Permit,
  first: Effect,
  second: Effect,
  edit a: Household?,
  edit b: Household?,
) {
  proved require are_alike_effects(permit, first, second), are_alike_households(permit, a, b)
  claim are_alike_households(permit, a, b)

  first.apply(edit a)
  second.apply(edit b)
}

fn apply_secret(permit: Permit, secret: Effect, edit a: Household?, b: Household?) {
  proved require are_alike_households(permit, a, b)
  proved require secret is :update(update)
    and every name in permit.fields { not update.details.has(name) }
  claim are_alike_households(permit, a, b)

  secret.apply(edit a)
}

// Replays both histories side by side, and skips the secrets in `b`. This is code and not a lemma,
// since a proof only knows what `apply` and `view` do where they're really called.
fn replay_alike(permit: Permit, a: History, b: History, positions: [Size]) {
  proved require are_alike(permit, a, b)
  claim agree(permit, a, positions, b, without_secrets(a, permit, positions))

  var first: Household? = none, second: Household? = none, kept = List<Size>()
  for done, at in positions {
    invariant kept == without_secrets(a, permit, positions[..done])
    invariant identical(first, a.replayed(positions[..done]))
    invariant identical(second, b.replayed(kept))
    invariant are_alike_households(permit, first, second)
    invariant agree(permit, a, positions[..done], b, kept)

    effect = a.entries[at].change.effect.value
    if is_secret(a, permit, at) {
      apply_secret(permit, effect, edit first, second)
    } else {
      apply_alike(permit, effect, b.entries[at].change.effect.value, edit first, edit second)
      kept.push(at)
    }

    _ = (permit.view(first), permit.view(second))
    proof alike_households_have_one_view(permit, first, second)
    prove identical(first, a.replayed(positions[..done + 1]))
    prove identical(second, b.replayed(kept))
    prove identical(view_of(a, permit, positions[..done + 1]), view_of(b, permit, kept))
  }
}

// Whether the office sees the same stages in both, and none of them is a secret.
spec fn agree(permit: Permit, a: History, in_a: [Size], b: History, in_b: [Size]) -> Bool {
  stages = stages_of(a, permit, in_a)
  identical(stages, stages_of(b, permit, in_b))
    and identical(view_of(a, permit, in_a), view_of(b, permit, in_b))
    and stages.last()?.view == view_of(a, permit, in_a)
    and every stage in stages { not is_secret(a, permit, stage.position) }
}

fn line_up(permit: Permit, a: History, in_a: [Size], b: History, in_b: [Size]) {
  proved require are_alike(permit, a, b)
  proved require without_secrets(a, permit, in_a) == without_secrets(b, permit, in_b)
  claim agree(permit, a, in_a, b, in_b)

  replay_alike(permit, a, b, in_a)
  replay_alike(permit, b, b, in_b)
}

// The same for what the last notices were based on, and for what still stands of that.
fn line_up_bases(
  permit: Permit,
  a: History,
  in_a: [Size],
  b: History,
  in_b: [Size],
  today: time.Date,
) {
  proved require are_alike(permit, a, b)
  proved require without_secrets(a, permit, in_a) == without_secrets(b, permit, in_b)
  claim agree(permit, a, in_a, b, in_b)
  claim agree(permit, a, a.still_in_force(in_a, today), b, b.still_in_force(in_b, today))

  proof same_changes_stand(permit, a, in_a, b, in_b, today)
  line_up(permit, a, in_a, b, in_b)
  line_up(permit, a, a.still_in_force(in_a, today), b, b.still_in_force(in_b, today))
}

proof fn same_changes_count(permit: Permit, a: History, b: History, today: time.Date) {
  require are_alike(permit, a, b)
  claim without_secrets(a, permit, a.in_force(today))
    == without_secrets(b, permit, b.in_force(today))

  same_members_sorted(
    without_secrets(a, permit, a.in_force(today)),
    without_secrets(b, permit, b.in_force(today)),
    (x, y) => a.applies_before(x, y),
  )
}

proof fn same_changes_stand(
  permit: Permit,
  a: History,
  in_a: [Size],
  b: History,
  in_b: [Size],
  today: time.Date,
) {
  require are_alike(permit, a, b)
  require without_secrets(a, permit, in_a) == without_secrets(b, permit, in_b)
  claim without_secrets(a, permit, in_a.filter(at => a.counts(at, today)))
    == without_secrets(b, permit, in_b.filter(at => b.counts(at, today)))
}

// ## Steps for corrections

spec fn were_told_alike(
  permit: Permit,
  a: History,
  known_a: Knowledge,
  b: History,
  known_b: Knowledge,
) -> Bool {
  are_alike(permit, a, b)
    and identical(known_a.fields, known_b.fields)
    and identical(known_a.periods, known_b.periods)
    and without_secrets(a, permit, known_a.basis) == without_secrets(b, permit, known_b.basis)
}

proof fn same_secrets(permit: Permit, a: History, b: History, positions: [Size]) {
  require are_alike(permit, a, b)
  claim without_secrets(a, permit, positions) == without_secrets(b, permit, positions)
}

proof fn same_dates(permit: Permit, a: History, b: History, basis: [Size], day: time.Date) {
  require are_alike(permit, a, b)
  claim basis.filter(at => is_seen_from(a, permit, at, day))
    == basis.filter(at => is_seen_from(b, permit, at, day))
}

spec fn are_alike_cases(a: Case, b: Case) -> Bool {
  identical(a.permit, b.permit)
    and identical(a.told_under, b.told_under)
    and a.today == b.today
    and were_told_alike(a.permit, a.history, a.known, b.history, b.known)
    and were_told_alike(a.told_under, a.history, a.known, b.history, b.known)
}

// Each of these makes the calls that its claim compares, so that they're known to return.
fn correct_alike(
  permit: Permit,
  told_under: Permit?,
  a: History,
  known_a: Knowledge,
  b: History,
  known_b: Knowledge,
  today: time.Date,
) {
  proved require were_told_alike(permit, a, known_a, b, known_b)
  proved require were_told_alike(less_struck_off(told_under, permit), a, known_a, b, known_b)
  claim is_correction(a, permit, known_a, today, told_under)
    == is_correction(b, permit, known_b, today, told_under)

  decide_alike(
    Case.new(a, permit, known_a, today, told_under),
    Case.new(b, permit, known_b, today, told_under),
  )
  _ = is_correction(a, permit, known_a, today, told_under)
  _ = is_correction(b, permit, known_b, today, told_under)
}

fn decide_alike(a: Case, b: Case) {
  proved require are_alike_cases(a, b)
  claim a.decide() == b.decide()

  _ = (a.decide(), b.decide())
  take_back_alike(a, a.known.basis, b, b.known.basis)
  found = find_replacements_alike(a, b) else return

  proof same_secrets(a.permit, a.history, b.history, found.basis)
  take_back_alike(a, found.basis, b, found.basis)
  take_back_alike(a, found.timely, b, found.timely)

  turn = fate_alike(a, b, found.basis)
  if turn is :misleading(day) {
    proof same_changes_count(a.permit, a.history, b.history, day)
  }

  (settled, same) = (a.settled_changes(found, turn), b.settled_changes(found, turn))
  prove settled == same
  made_good_alike(a, b, settled)
}

fn take_back_alike(a: Case, in_a: [Size], b: Case, in_b: [Size]) {
  proved require are_alike_cases(a, b)
  proved require without_secrets(a.history, a.permit, in_a)
    == without_secrets(b.history, a.permit, in_b)
  proved require without_secrets(a.history, a.told_under, in_a)
    == without_secrets(b.history, a.told_under, in_b)
  claim a.is_taken_back(in_a) == b.is_taken_back(in_b)

  Case { permit, today, told_under, .. } = a
  proof same_changes_count(permit, a.history, b.history, today)
  line_up(permit, a.history, a.history.in_force(today), b.history, b.history.in_force(today))
  line_up_bases(permit, a.history, in_a, b.history, in_b, today)
  line_up_bases(told_under, a.history, in_a, b.history, in_b, today)
  prove every stage in stages_of(a.history, permit, a.history.in_force(today)) {
    in_a.has(stage.position) == without_secrets(a.history, permit, in_a).has(stage.position)
      and in_b.has(stage.position) == without_secrets(b.history, permit, in_b).has(stage.position)
  }

  by_days_a = a.corrects_periods(in_a, periods_on(a.history, permit, today))
  by_days_b = b.corrects_periods(in_b, periods_on(b.history, permit, today))
  prove by_days_a == by_days_b
  _ = (a.is_taken_back(in_a), b.is_taken_back(in_b))
}

fn find_replacements_alike(a: Case, b: Case) -> Replacements? {
  proved require are_alike_cases(a, b)
  claim result == a.find_replacements() and result == b.find_replacements()

  arrived = candidates_alike(a.permit, a.history, a.known.basis, b.history, b.known.basis, a.today)
  deeds_alike(a.told_under, a.history, b.history, in_applying_order(arrived))
  line_up(a.told_under, a.history, a.known.basis, b.history, b.known.basis)
  _ = b.find_replacements()
  a.find_replacements()
}

fn candidates_alike(
  permit: Permit,
  a: History,
  in_a: [Size],
  b: History,
  in_b: [Size],
  today: time.Date,
) -> List<Candidate> {
  proved require are_alike(permit, a, b)
  proved require without_secrets(a, permit, in_a) == without_secrets(b, permit, in_b)
  claim result == candidates_of(a, permit, in_a, today)
    and result == candidates_of(b, permit, in_b, today)

  for at in 0..a.entries.size {
    // Each change gives the same candidate in both, or none.
    invariant candidates_among(a, permit, in_a, today, at)
      == candidates_among(b, permit, in_b, today, at)
  }

  _ = candidates_of(b, permit, in_b, today)
  candidates_of(a, permit, in_a, today)
}

fn deeds_alike(permit: Permit, a: History, b: History, all: [Candidate]) {
  proved require are_alike(permit, a, b)
  claim deeds_of(a, permit, all) == deeds_of(b, permit, all)

  (first, second) = (deeds_of(a, permit, all), deeds_of(b, permit, all))
  for done, one in all {
    invariant every index in 0..done { first[index] == second[index] }

    at = one.position
    deed_alike(permit, a.entries[at].change.effect.value, b.entries[at].change.effect.value)
  }
}

fn deed_alike(permit: Permit, a: Effect, b: Effect) {
  proved require are_alike_effects(permit, a, b)
  claim deed_of(a, permit) == deed_of(b, permit)

  _ = (deed_of(a, permit), deed_of(b, permit))
}

fn fate_alike(a: Case, b: Case, basis: [Size]) -> Fate {
  proved require are_alike_cases(a, b)
  claim result == a.fate_of_last_turn(basis) and result == b.fate_of_last_turn(basis)

  Case { permit, today, told_under, .. } = a
  proof same_changes_count(permit, a.history, b.history, today)
  line_up(permit, a.history, a.history.in_force(today), b.history, b.history.in_force(today))
  proof same_secrets(permit, a.history, b.history, basis)
  line_up(permit, a.history, basis, b.history, basis)
  line_up(told_under, a.history, basis, b.history, basis)
  if a.told_since(basis) is some(since) {
    updated = late_reports_alike(a, b, basis, since)
    line_up_bases(permit, a.history, updated, b.history, updated, today)
    line_up_bases(told_under, a.history, updated, b.history, updated, today)
  }

  _ = b.fate_of_last_turn(basis)
  a.fate_of_last_turn(basis)
}

fn late_reports_alike(a: Case, b: Case, basis: [Size], since: time.Date) -> List<Size> {
  proved require are_alike_cases(a, b)
  claim result == a.with_late_reports(basis, since) and result == b.with_late_reports(basis, since)

  proof same_changes_count(a.permit, a.history, b.history, min(since, a.today))
  (recent, same) =
    (dated_from(a.history, a.permit, basis, since), dated_from(b.history, a.permit, basis, since))
  proof same_dates(a.permit, a.history, b.history, basis, since)
  prove recent == same
  _ = b.with_late_reports(basis, since)
  a.with_late_reports(basis, since)
}

fn made_good_alike(a: Case, b: Case, settled: [Size]) {
  proved require are_alike_cases(a, b)
  claim a.is_made_good(settled) == b.is_made_good(settled)

  Case { permit, today, told_under, .. } = a
  line_up(told_under, a.history, a.known.basis, b.history, b.known.basis)
  shown_a = view_by(a.history, told_under, a.known.basis, today)
  shown_b = view_by(b.history, told_under, b.known.basis, today)
  prove identical(shown_a, shown_b)
  (given_a, given_b) = (a.known.basis + settled, b.known.basis + settled)
  proof same_secrets(permit, a.history, b.history, settled)
  proof same_secrets(told_under, a.history, b.history, settled)
  in_the_right_alike(shown_a, told_under, a.history, given_a, b.history, given_b, today)
  in_the_right_alike(a.known.view(), permit, a.history, given_a, b.history, given_b, today)
  _ = (a.is_made_good(settled), b.is_made_good(settled))
}

fn in_the_right_alike(
  held: View,
  permit: Permit,
  a: History,
  in_a: [Size],
  b: History,
  in_b: [Size],
  today: time.Date,
) {
  proved require are_alike(permit, a, b)
  proved require without_secrets(a, permit, in_a) == without_secrets(b, permit, in_b)
  claim was_in_the_right(held, a, permit, in_a, today)
    == was_in_the_right(held, b, permit, in_b, today)

  from = permit.periods_from else return
  search = Search.new(held, candidates_alike(permit, a, in_a, b, in_b, today), from, today)
  if search.first_count() is some(first) { search_alike(search, first, permit, a, b) }
  _ = (
    was_in_the_right(held, a, permit, in_a, today),
    was_in_the_right(held, b, permit, in_b, today),
  )
}

fn search_alike(search: Search, count: Int, permit: Permit, a: History, b: History) {
  proved require are_alike(permit, a, b)
  claim search.finds_right_point_from(count, a, permit)
    == search.finds_right_point_from(count, b, permit)

  day = wrong_day_alike(search, count, permit, a, b) else return
  next = search.next_count(count, day) else return
  search_alike(search, next, permit, a, b)
}

fn wrong_day_alike(
  search: Search,
  count: Int,
  permit: Permit,
  a: History,
  b: History,
) -> time.Date? {
  proved require are_alike(permit, a, b)
  claim result == search.wrong_day(count, a, permit)
    and result == search.wrong_day(count, b, permit)

  arrived = search.arrived(count)
  line_up(permit, a, arrived, b, arrived)
  (_, news) = search.divergence(timeline(a, permit, arrived), permit)
  earlier = search.arrived(count, news)
  line_up(permit, a, earlier, b, earlier)
  _ = search.wrong_day(count, b, permit)
  search.wrong_day(count, a, permit)
}
