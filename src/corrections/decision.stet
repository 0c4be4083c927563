// Decides whether a notice is a correction.
part of notices

import ./candidates { Candidate, candidates_among, candidates_of, positions_of }
import ./replacements { Deed, Replacements, deed_of }

// Returns whether the office's next notice of this household is a correction.
fn is_correction(
  history: History,
  permit: Permit,
  told_under: Permit?,
  known: Knowledge,
  today: time.Date,
) -> Bool {
  // It takes a change behind the last notice that no longer counts.
  claim if result {
    any at in known.basis { not history.counts(at, today) }
  }

  // Judged by its fields and with no new change, the office has to have seen what was taken back.
  claim if result
      and (permit.periods_from is none or known.periods is none)
      and (every at in history.in_force(today) { known.basis.has(at) }) {
    has_lost_what_it_saw(history, permit, told_under, known.basis, today)
  }

  claim if has_only_retractions(history, permit, told_under, known, today)
      and known.fields != view_of(history, permit, history.in_force(today)) {
    result
  }

  claim if any at in known.basis { not history.counts(at, today) } {
    result
      == if find_replacements(history, permit, permit_then(told_under, permit), known, today)
          is some(made) {
            is_correction_after(made, history, permit, told_under, known, today)
          } else {
            is_taken_back(history, permit, told_under, known, today)
          }
  }

  if known.basis.all(at => history.entries[at].is_in_force(today)) { return false }

  found = find_replacements(history, permit, permit_then(told_under, permit), known, today)
    else return is_taken_back(history, permit, told_under, known, today)
  is_correction_after(found, history, permit, told_under, known, today)
}

// The permit that the office had, less the fields that have been struck off since. Those are hidden
// now, so they mustn't decide whether a notice is a correction.
fn permit_then(told_under: Permit?, permit: Permit) -> Permit {
  claim if told_under is none or identical(told_under, permit) { identical(result, permit) }
  claim if told_under is some(earlier) {
    identical(result.territory, earlier.territory)
      and every name in result.fields { earlier.fields.has(name) }
  }

  earlier = told_under else return permit
  Permit { ..earlier, fields: permit.fields.filter(name => earlier.fields.has(name)) }
}

fn is_correction_after(
  found: Replacements,
  history: History,
  permit: Permit,
  told_under: Permit?,
  known: Knowledge,
  today: time.Date,
) -> Bool {
  then = permit_then(told_under, permit)

  // A replacement that came after other news is too late to spare the office a correction.
  mended = Knowledge { ..known, basis: found.basis }
  timely = Knowledge { ..known, basis: found.timely }
  turn = fate_of_last_turn(history, permit, then, mended, today)
  is_wrong = turn is not :upheld
    or is_taken_back(history, permit, told_under, mended, today)
    or is_taken_back(history, permit, told_under, timely, today)

  settled = settled_changes(history, permit, found, turn)
  is_wrong and not is_made_good(history, permit, then, known, settled, today)
}

// Returns whether the next notice puts right something that rests on a retracted part of the basis.
fn is_taken_back(
  history: History,
  permit: Permit,
  told_under: Permit?,
  known: Knowledge,
  today: time.Date,
) -> Bool {
  spec kept = history.still_in_force(known.basis, today)
  spec has_two_lists = permit.periods_from is not none and known.periods is not none
  claim if result {
    any at in known.basis { not history.counts(at, today) }
  }

  claim if result and not has_two_lists {
    has_lost_what_it_saw(history, permit, told_under, known.basis, today)
  }

  claim if has_only_retractions(history, permit, told_under, known, today)
      and known.fields != view_of(history, permit, kept) {
    result
  }

  // It comes from nothing but what the office may see.
  spec then_permit = permit_then(told_under, permit)
  spec now = stages_of(history, permit, history.in_force(today))
  spec by_fields = needs_correction(
    known,
    view_of(history, permit, known.basis),
    since_of(stages_of(history, then_permit, known.basis)),
    stages_of(history, permit, kept),
    now,
  ) and view_of(history, then_permit, known.basis) != view_of(history, then_permit, kept)
  claim result
    == if has_two_lists {
      (by_fields and now.last()?.view != known.fields)
        or corrects_periods(
          history,
          permit,
          then_permit,
          known,
          periods_on(history, permit, today),
          today,
        )
    } else {
      by_fields
    }

  then = permit_then(told_under, permit)
  stages = timeline(history, permit, history.in_force(today))
  prove if history.in_force(today) == kept {
    identical(view_of(history, permit, history.in_force(today)), view_of(history, permit, kept))
      and every stage in stages { known.basis.has(stage.position) }
  }

  corrects_fields = was_misinformed(history, permit, then, known, stages, today)
    and could_see_mistake(history, told_under, permit, known, today)
  prove if (every at in known.basis { history.counts(at, today) }) { kept == known.basis }
  if permit.periods_from is none or known.periods is none { return corrects_fields }

  // Before `periods_from` there's no day to judge, but a retracted move still needs correcting.
  (corrects_fields and view_after(stages) != known.fields)
    or corrects_periods(history, permit, then, known, periods_on(history, permit, today), today)
}

// ## Replacements

// Returns none unless one change has gone from the basis, and another is new. A replacement is
// judged by what the office could see when it got its last notice.
fn find_replacements(
  history: History,
  permit: Permit,
  then: Permit,
  known: Knowledge,
  today: time.Date,
) -> Replacements? {
  claim if result is not none {
    any at in known.basis { not history.counts(at, today) }
  }

  claim if result is not none {
    any at in history.in_force(today) { not known.basis.has(at) }
  }

  all = candidates_of(history, permit, known.basis, today)
  if not all.any(one => not one.is_new and one.retraction is not none) { return none }
  if not all.any(one => one.is_new and one.retraction is none) { return none }

  since = since_of(timeline(history, then, known.basis))
  had_periods = known.periods is not none and then.periods_from is not none
  deeds = history.entries.map(entry => deed_of(entry.change.effect.value, then))
  start = if had_periods { then.periods_from } else { first_registration(all, deeds) }
  replacements.find(all, deeds, first_day_seen(start, since))
}

// Returns the date of the first registration, as it was or as it's been mended, whichever is later.
fn first_registration(all: [Candidate], deeds: [Deed]) -> time.Date? {
  registrations = all.filter(one => deeds[one.position] is :register(_))
  was = registrations.filter(one => not one.is_new).map(one => one.date)
  now = registrations.filter(one => one.retraction is none).map(one => one.date)
  max(try was.min(), try now.min())
}

// A mend may alter the days before `start`, unless that would move the `since` that the office
// holds.
fn first_day_seen(start: time.Date?, since: time.Date?) -> time.Date? {
  min(try start, try day_before(try since))
}

// ## Terms for the claims

// Whether the permit is the same, and nothing but retractions has happened since the last notice.
spec fn has_only_retractions(
  history: History,
  permit: Permit,
  told_under: Permit?,
  known: Knowledge,
  today: time.Date,
) -> Bool {
  (told_under is none or identical(told_under, permit))
    and known.fields == view_of(history, permit, known.basis)
    and history.in_force(today) == history.still_in_force(known.basis, today)
}

// Whether what stands of the basis gives other fields, by today's permit and by the earlier one.
spec fn has_lost_what_it_saw(
  history: History,
  permit: Permit,
  told_under: Permit?,
  basis: [Size],
  today: time.Date,
) -> Bool {
  kept = basis.filter(at => history.counts(at, today))
  view_of(history, permit, basis) != view_of(history, permit, kept)
    and if told_under is some(earlier) {
      if earlier.view(history.replayed(basis)) returns shown {
        if earlier.view(history.replayed(kept)) returns stands { shown != stands }
      }
    }
}
