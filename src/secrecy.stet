// The proof that a notice doesn't depend on what's hidden from its office. The program calls none
// of this.
part of notices

import ./changes { Address, Effect }
import ./permit { same_fields_give_one_view }

// ## What an office can't tell apart

// All places outside the territory are alike.
spec fn are_alike_places(permit: Permit, a: Address, b: Address) -> Bool {
  permit.covers(a) == permit.covers(b)
    and if permit.covers(a) {
      every name in permit.fields { a.part(name) == b.part(name) }
    }
}

spec fn are_alike_households(permit: Permit, a: Household?, b: Household?) -> Bool {
  first = a else return b is none
  second = b else return false
  are_alike_places(permit, first.address, second.address)
    and every name in permit.fields { first.details.get(name) == second.details.get(name) }
}

spec fn are_alike_effects(permit: Permit, a: Effect, b: Effect) -> Bool {
  match a {
    :register(first) => b is :register(second) and are_alike_households(permit, first, second)
    :move(first) => b is :move(second) and are_alike_places(permit, first.address, second.address)
    :update(first) => b is :update(second)
      and every name in permit.fields { first.details.get(name) == second.details.get(name) }
    :deregister => b is :deregister
  }
}

// Each change is a secret in both histories, and then its date and whether it counts may differ. Or
// else it's the same in both, but for hidden fields and places.
pub spec fn are_alike(permit: Permit, a: History, b: History) -> Bool {
  a.entries.size == b.entries.size and every at in 0..a.entries.size {
    is_secret(a, permit, at) == is_secret(b, permit, at)
      and if not is_secret(a, permit, at) {
        a.entries[at].change.date == b.entries[at].change.date
          and a.entries[at].retraction == b.entries[at].retraction
          and are_alike_effects(permit, a.effect(at), b.effect(at))
      }
  }
}

// ## The rule

// An office that was told the same about two such households gets the same notice for each, or
// none. If its permit has been edited since, they also have to be alike in the territory that it
// had.
pub fn notice_hides_secrets(
  household: Str,
  permit: Permit,
  told_under: Permit?,
  a: History,
  known_a: Knowledge,
  b: History,
  known_b: Knowledge,
  today: time.Date,
  with_previous: Bool,
) -> Bool {
  proved require are_alike(permit, a, b), identical(known_a.fields, known_b.fields)
  proved require identical(known_a.periods, known_b.periods)
  proved require without_secrets(a, permit, known_a.basis)
    == without_secrets(b, permit, known_b.basis)
  proved require are_alike(permit_then(told_under, permit), a, b)
  proved require without_secrets(a, permit_then(told_under, permit), known_a.basis)
    == without_secrets(b, permit_then(told_under, permit), known_b.basis)
  claim result

  (now_a, now_b) = (a.in_force(today), b.in_force(today))
  proof same_changes_count(permit, a, b, today)
  line_up(permit, a, now_a, b, now_b)
  line_up(permit, a, known_a.basis, b, known_b.basis)
  correct_alike(permit, told_under, a, known_a, b, known_b, today)

  first = translate(household, a, permit, known_a, today, told_under, with_previous)
  second = translate(household, b, permit, known_b, today, told_under, with_previous)
  prove identical(permit.view(a.state_on(today)), view_of(a, permit, now_a))
  prove identical(permit.view(b.state_on(today)), view_of(b, permit, now_b))

  // The flag is the hard part, and the proof is steadier if it comes first.
  prove if first is some(one) and second is some(other) { one.is_correction == other.is_correction }
  first == second
}

// ## Steps

proof fn alike_households_have_one_view(permit: Permit, a: Household?, b: Household?) {
  require are_alike_households(permit, a, b)
  claim identical(permit.view(a), permit.view(b))

  if a is some(first) and b is some(second) and permit.covers(first.address) {
    same_fields_give_one_view(first, second, permit.fields)
  }
}

fn apply_alike(
  permit: Permit,
  first: Effect,
  second: Effect,
  edit a: Household?,
  edit b: Household?,
) {
  proved require are_alike_effects(permit, first, second), are_alike_households(permit, a, b)
  claim are_alike_households(permit, a, b)

  first.apply(edit a)
  second.apply(edit b)
}

fn apply_secret(permit: Permit, secret: Effect, edit a: Household?, b: Household?) {
  proved require are_alike_households(permit, a, b)
  proved require secret is :update(update)
    and every name in permit.fields { not update.details.has(name) }
  claim are_alike_households(permit, a, b)

  secret.apply(edit a)
}

// Replays both histories side by side, and skips the secrets in `b`. This is code and not a lemma,
// since a proof only knows what `apply` and `view` do where they're really called.
fn replay_alike(permit: Permit, a: History, b: History, positions: [Size]) {
  proved require are_alike(permit, a, b)
  claim agree(permit, a, positions, b, without_secrets(a, permit, positions))

  var first: Household? = none, second: Household? = none, kept = List<Size>()
  for done, at in positions {
    invariant kept == without_secrets(a, permit, positions[..done])
    invariant identical(first, a.replayed(positions[..done]))
    invariant identical(second, b.replayed(kept))
    invariant are_alike_households(permit, first, second)
    invariant agree(permit, a, positions[..done], b, kept)

    effect = a.entries[at].change.effect.value
    if is_secret(a, permit, at) {
      apply_secret(permit, effect, edit first, second)
    } else {
      apply_alike(permit, effect, b.entries[at].change.effect.value, edit first, edit second)
      kept.push(at)
    }

    _ = (permit.view(first), permit.view(second))
    proof alike_households_have_one_view(permit, first, second)
    prove identical(first, a.replayed(positions[..done + 1]))
    prove identical(second, b.replayed(kept))
    prove identical(view_of(a, permit, positions[..done + 1]), view_of(b, permit, kept))
  }
}

// Whether the office sees the same stages in both, and none of them is a secret.
spec fn agree(permit: Permit, a: History, in_a: [Size], b: History, in_b: [Size]) -> Bool {
  stages = stages_of(a, permit, in_a)
  identical(stages, stages_of(b, permit, in_b))
    and identical(view_of(a, permit, in_a), view_of(b, permit, in_b))
    and stages.last()?.view == view_of(a, permit, in_a)
    and every stage in stages { not is_secret(a, permit, stage.position) }
}

fn line_up(permit: Permit, a: History, in_a: [Size], b: History, in_b: [Size]) {
  proved require are_alike(permit, a, b)
  proved require without_secrets(a, permit, in_a) == without_secrets(b, permit, in_b)
  claim agree(permit, a, in_a, b, in_b)

  replay_alike(permit, a, b, in_a)
  replay_alike(permit, b, b, in_b)
}

// The same for what the last notices were based on, and for what still stands of that.
fn line_up_bases(
  permit: Permit,
  a: History,
  in_a: [Size],
  b: History,
  in_b: [Size],
  today: time.Date,
) {
  proved require are_alike(permit, a, b)
  proved require without_secrets(a, permit, in_a) == without_secrets(b, permit, in_b)
  claim agree(permit, a, in_a, b, in_b)
  claim agree(permit, a, a.still_in_force(in_a, today), b, b.still_in_force(in_b, today))

  proof same_changes_stand(permit, a, in_a, b, in_b, today)
  line_up(permit, a, in_a, b, in_b)
  line_up(permit, a, a.still_in_force(in_a, today), b, b.still_in_force(in_b, today))
}

proof fn same_changes_count(permit: Permit, a: History, b: History, today: time.Date) {
  require are_alike(permit, a, b)
  claim without_secrets(a, permit, a.in_force(today))
    == without_secrets(b, permit, b.in_force(today))

  same_members_sorted(
    without_secrets(a, permit, a.in_force(today)),
    without_secrets(b, permit, b.in_force(today)),
    (x, y) => a.applies_before(x, y),
  )
}

proof fn same_changes_stand(
  permit: Permit,
  a: History,
  in_a: [Size],
  b: History,
  in_b: [Size],
  today: time.Date,
) {
  require are_alike(permit, a, b)
  require without_secrets(a, permit, in_a) == without_secrets(b, permit, in_b)
  claim without_secrets(a, permit, in_a.filter(at => a.counts(at, today)))
    == without_secrets(b, permit, in_b.filter(at => b.counts(at, today)))
}

// ## Steps for corrections

spec fn were_told_alike(
  permit: Permit,
  a: History,
  known_a: Knowledge,
  b: History,
  known_b: Knowledge,
) -> Bool {
  are_alike(permit, a, b)
    and identical(known_a.fields, known_b.fields)
    and identical(known_a.periods, known_b.periods)
    and without_secrets(a, permit, known_a.basis) == without_secrets(b, permit, known_b.basis)
}

proof fn same_secrets(permit: Permit, a: History, b: History, positions: [Size]) {
  require are_alike(permit, a, b)
  claim without_secrets(a, permit, positions) == without_secrets(b, permit, positions)
}

proof fn same_dates(permit: Permit, a: History, b: History, basis: [Size], day: time.Date) {
  require are_alike(permit, a, b)
  claim basis.filter(at => is_seen_from(a, permit, at, day))
    == basis.filter(at => is_seen_from(b, permit, at, day))
}

// Each of these makes the calls that its claim compares, so that they're known to return.
fn correct_alike(
  permit: Permit,
  told_under: Permit?,
  a: History,
  known_a: Knowledge,
  b: History,
  known_b: Knowledge,
  today: time.Date,
) {
  proved require were_told_alike(permit, a, known_a, b, known_b)
  proved require were_told_alike(permit_then(told_under, permit), a, known_a, b, known_b)
  claim is_correction(a, permit, told_under, known_a, today)
    == is_correction(b, permit, told_under, known_b, today)

  _ = is_correction(a, permit, told_under, known_a, today)
  _ = is_correction(b, permit, told_under, known_b, today)
  then = permit_then(told_under, permit)
  take_back_alike(permit, told_under, a, known_a, b, known_b, today)
  found = find_replacements_alike(permit, then, a, known_a, b, known_b, today) else return

  (mended_a, mended_b) =
    (Knowledge { ..known_a, basis: found.basis }, Knowledge { ..known_b, basis: found.basis })
  proof same_secrets(permit, a, b, found.basis)
  take_back_alike(permit, told_under, a, mended_a, b, mended_b, today)

  (timely_a, timely_b) =
    (Knowledge { ..known_a, basis: found.timely }, Knowledge { ..known_b, basis: found.timely })
  take_back_alike(permit, told_under, a, timely_a, b, timely_b, today)

  turn = fate_alike(permit, then, a, mended_a, b, mended_b, today)
  if turn is :misleading(day) {
    proof same_changes_count(permit, a, b, day)
  }

  (settled, same) =
    (settled_changes(a, permit, found, turn), settled_changes(b, permit, found, turn))
  prove settled == same
  made_good_alike(permit, then, a, known_a, b, known_b, settled, today)
  first = is_correction_after(found, a, permit, told_under, known_a, today)
  second = is_correction_after(found, b, permit, told_under, known_b, today)
  prove first == second
}

fn take_back_alike(
  permit: Permit,
  told_under: Permit?,
  a: History,
  known_a: Knowledge,
  b: History,
  known_b: Knowledge,
  today: time.Date,
) {
  proved require were_told_alike(permit, a, known_a, b, known_b)
  proved require were_told_alike(permit_then(told_under, permit), a, known_a, b, known_b)
  claim is_taken_back(a, permit, told_under, known_a, today)
    == is_taken_back(b, permit, told_under, known_b, today)

  proof same_changes_count(permit, a, b, today)
  line_up(permit, a, a.in_force(today), b, b.in_force(today))
  line_up_bases(permit, a, known_a.basis, b, known_b.basis, today)
  then = permit_then(told_under, permit)
  line_up_bases(then, a, known_a.basis, b, known_b.basis, today)
  prove every stage in stages_of(a, permit, a.in_force(today)) {
    known_a.basis.has(stage.position)
        == without_secrets(a, permit, known_a.basis).has(stage.position)
      and known_b.basis.has(stage.position)
        == without_secrets(b, permit, known_b.basis).has(stage.position)
  }

  (new_a, new_b) = (periods_on(a, permit, today), periods_on(b, permit, today))
  by_days_a = corrects_periods(a, permit, then, known_a, new_a, today)
  by_days_b = corrects_periods(b, permit, then, known_b, new_b, today)
  prove by_days_a == by_days_b
  _ = is_taken_back(a, permit, told_under, known_a, today)
  _ = is_taken_back(b, permit, told_under, known_b, today)
}

fn find_replacements_alike(
  permit: Permit,
  then: Permit,
  a: History,
  known_a: Knowledge,
  b: History,
  known_b: Knowledge,
  today: time.Date,
) -> Replacements? {
  proved require were_told_alike(permit, a, known_a, b, known_b)
  proved require were_told_alike(then, a, known_a, b, known_b)
  claim result == find_replacements(a, permit, then, known_a, today)
    and result == find_replacements(b, permit, then, known_b, today)

  _ = candidates_alike(permit, a, known_a.basis, b, known_b.basis, today)
  line_up(then, a, known_a.basis, b, known_b.basis)
  _ = find_replacements(b, permit, then, known_b, today)
  find_replacements(a, permit, then, known_a, today)
}

fn candidates_alike(
  permit: Permit,
  a: History,
  in_a: [Size],
  b: History,
  in_b: [Size],
  today: time.Date,
) -> List<Candidate> {
  proved require are_alike(permit, a, b)
  proved require without_secrets(a, permit, in_a) == without_secrets(b, permit, in_b)
  claim result == candidates_of(a, permit, in_a, today)
    and result == candidates_of(b, permit, in_b, today)

  for at in 0..a.entries.size {
    // Each change gives the same candidate in both, or none.
    invariant candidates_among(a, permit, in_a, today, at)
      == candidates_among(b, permit, in_b, today, at)
  }

  _ = candidates_of(b, permit, in_b, today)
  candidates_of(a, permit, in_a, today)
}

fn deeds_alike(permit: Permit, a: Effect, b: Effect) {
  proved require are_alike_effects(permit, a, b)
  claim deed_of(a, permit) == deed_of(b, permit)

  _ = (deed_of(a, permit), deed_of(b, permit))
}

fn fate_alike(
  permit: Permit,
  then: Permit,
  a: History,
  known_a: Knowledge,
  b: History,
  known_b: Knowledge,
  today: time.Date,
) -> Fate {
  proved require are_alike(permit, a, b), are_alike(then, a, b)
  proved require identical(known_a.fields, known_b.fields), known_a.basis == known_b.basis
  claim result == fate_of_last_turn(a, permit, then, known_a, today)
    and result == fate_of_last_turn(b, permit, then, known_b, today)

  proof same_changes_count(permit, a, b, today)
  line_up(permit, a, a.in_force(today), b, b.in_force(today))
  proof same_secrets(permit, a, b, known_a.basis)
  line_up(permit, a, known_a.basis, b, known_b.basis)
  line_up(then, a, known_a.basis, b, known_b.basis)
  if since_of(timeline(a, then, known_a.basis)) is some(since) {
    basis = late_reports_alike(permit, a, b, known_a.basis, since, today)
    line_up_bases(permit, a, basis, b, basis, today)
    line_up_bases(then, a, basis, b, basis, today)
  }

  _ = fate_of_last_turn(b, permit, then, known_b, today)
  fate_of_last_turn(a, permit, then, known_a, today)
}

fn late_reports_alike(
  permit: Permit,
  a: History,
  b: History,
  basis: [Size],
  since: time.Date,
  today: time.Date,
) -> List<Size> {
  proved require are_alike(permit, a, b)
  claim result == with_late_reports(a, permit, basis, since, today)
    and result == with_late_reports(b, permit, basis, since, today)

  proof same_changes_count(permit, a, b, min(since, today))
  (recent, same) = (dated_from(a, permit, basis, since), dated_from(b, permit, basis, since))
  proof same_dates(permit, a, b, basis, since)
  prove recent == same
  _ = with_late_reports(b, permit, basis, since, today)
  with_late_reports(a, permit, basis, since, today)
}

fn made_good_alike(
  permit: Permit,
  then: Permit,
  a: History,
  known_a: Knowledge,
  b: History,
  known_b: Knowledge,
  settled: [Size],
  today: time.Date,
) {
  proved require were_told_alike(permit, a, known_a, b, known_b)
  proved require were_told_alike(then, a, known_a, b, known_b)
  claim is_made_good(a, permit, then, known_a, settled, today)
    == is_made_good(b, permit, then, known_b, settled, today)

  line_up(then, a, known_a.basis, b, known_b.basis)
  (shown_a, shown_b) =
    (view_by(a, then, known_a.basis, today), view_by(b, then, known_b.basis, today))
  prove identical(shown_a, shown_b)
  (given_a, given_b) = (known_a.basis + settled, known_b.basis + settled)
  proof same_secrets(permit, a, b, settled)
  proof same_secrets(then, a, b, settled)
  in_the_right_alike(shown_a, then, a, given_a, b, given_b, today)
  in_the_right_alike(known_a.view(), permit, a, given_a, b, given_b, today)
  _ = is_made_good(a, permit, then, known_a, settled, today)
  _ = is_made_good(b, permit, then, known_b, settled, today)
}

fn in_the_right_alike(
  held: View,
  permit: Permit,
  a: History,
  in_a: [Size],
  b: History,
  in_b: [Size],
  today: time.Date,
) {
  proved require are_alike(permit, a, b)
  proved require without_secrets(a, permit, in_a) == without_secrets(b, permit, in_b)
  claim was_in_the_right(held, a, permit, in_a, today)
    == was_in_the_right(held, b, permit, in_b, today)

  from = permit.periods_from else return
  search = Search.new(held, candidates_alike(permit, a, in_a, b, in_b, today), from, today)
  if search.first_count() is some(first) { search_alike(search, first, permit, a, b) }
  _ = (
    was_in_the_right(held, a, permit, in_a, today),
    was_in_the_right(held, b, permit, in_b, today),
  )
}

fn search_alike(search: Search, count: Int, permit: Permit, a: History, b: History) {
  proved require are_alike(permit, a, b)
  claim search.finds_right_point_from(count, a, permit)
    == search.finds_right_point_from(count, b, permit)

  day = wrong_day_alike(search, count, permit, a, b) else return
  next = search.next_count(count, day) else return
  search_alike(search, next, permit, a, b)
}

fn wrong_day_alike(
  search: Search,
  count: Int,
  permit: Permit,
  a: History,
  b: History,
) -> time.Date? {
  proved require are_alike(permit, a, b)
  claim result == search.wrong_day(count, a, permit)
    and result == search.wrong_day(count, b, permit)

  arrived = search.arrived(count)
  line_up(permit, a, arrived, b, arrived)
  (_, news) = search.divergence(timeline(a, permit, arrived), permit)
  earlier = search.arrived(count, news)
  line_up(permit, a, earlier, b, earlier)
  _ = search.wrong_day(count, b, permit)
  search.wrong_day(count, a, permit)
}
