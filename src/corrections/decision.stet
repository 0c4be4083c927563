// Decides whether a notice is a correction: whether what the office was told was wrong, and hasn't
// merely gone out of date. The *basis* is the changes that counted when its last notice was
// written.
//
// These are the steps. In each story, the office has Altdorf.
//
// 1. If all of the basis still counts, it's no correction.
//    A move is reported months late. Nothing has been taken back, so that's ordinary news.
//
// 2. New changes take the place of the retracted ones that they replace (replacements.stet).
//    A registration is retracted, and reported again with a hidden name spelled right. The office
//    hears nothing, so its basis keeps the retracted one. Without this step, the household would
//    seem never to have been registered, and a late report could pass for a correction.
//
// 3. The last notice was wrong if what stands of the basis shows something else.
//    a. By today's fields (by_fields.stet). A move to Neustadt is retracted, so the departure was
//       wrong. But if it's reported again for a week later, that came true after all.
//    b. By each day of the periods (by_days.stet). A stay in Altdorf that ended last year is
//       retracted. Today's fields are the same, but the office has billed those days.
//
// 4. It was also wrong if the last turn that it told of has been taken back (last_turn.stet).
//    A move to Neustadt is retracted, and the registration is reported again with other members.
//    Nothing of the basis stands, so to step 3 the household isn't in Altdorf, just as the office
//    was told. Yet it never left.
//
// 5. A wrong notice gets a correction, unless it has been made good (made_good.stet).
//    The office's periods begin in October. A departure is redated from September to March, so it
//    still holds just the right fields and periods. If a return in April is reported after that,
//    it's news.
//
// Steps 2, 4 and 5 only apply if there's a new change. Steps 2 and 5 search the same candidates
// (candidates.stet). No step may depend on what's hidden from the office, as ../secrecy.stet
// proves.
part of notices

import ./candidates { Candidate, candidates_among, candidates_of, in_applying_order, positions_of }
import ./replacements { Replacements, deed_of, deeds_of, first_day_seen }

fn is_correction(
  history: History,
  permit: Permit,
  known: Knowledge,
  today: time.Date,
  told_under: Permit?,
) -> Bool {
  // It takes a change behind the last notice that no longer counts.
  claim if result {
    any at in known.basis { not history.counts(at, today) }
  }

  // If all the new changes are secrets, the office has to have seen what was taken back. `decide`
  // claims that for any new changes, but of the basis as the steps have amended it.
  claim if result and has_only_new_secrets(history, permit, known, today) {
    if permit.periods_from is none or known.periods is none {
      has_lost_what_it_saw(history, permit, known, today, told_under)
    } else {
      Case.new(history, permit, known, today, told_under).shows_loss(known.basis)
    }
  }

  claim if has_only_retractions(history, permit, known, today, told_under)
      and known.fields != view_of(history, permit, history.in_force(today)) {
    result
  }

  claim if any at in known.basis { not history.counts(at, today) } {
    result == Case.new(history, permit, known, today, told_under).decide()
  }

  if known.basis.all(at => history.entries[at].is_in_force(today)) { return false }

  case = Case.new(history, permit, known, today, told_under)
  proof fewer_fields_show_less(
    told_under else permit,
    case.told_under,
    history.replayed(known.basis),
    history.replayed(known.basis.filter(at => history.counts(at, today))),
  )
  case.decide()
}

// All that a correction is judged by.
data Case {
  history: read History,
  permit: read Permit,
  known: read Knowledge,
  today: time.Date,
  // The permit of the last notice, less the fields that have been struck off since. Those are
  // hidden now, so they mustn't decide.
  told_under: Permit,
}

fn Case.new(
  history: History,
  permit: Permit,
  known: Knowledge,
  today: time.Date,
  told_under: Permit?,
) -> Case {
  Case { history, permit, known, today, told_under: less_struck_off(told_under, permit) }
}

fn less_struck_off(told_under: Permit?, permit: Permit) -> Permit {
  claim if told_under is none or identical(told_under, permit) { identical(result, permit) }
  claim if told_under is some(earlier) {
    identical(result.territory, earlier.territory)
      and every name in result.fields { earlier.fields.has(name) }
  }

  earlier = told_under else return permit
  Permit { ..earlier, fields: permit.fields.filter(name => earlier.fields.has(name)) }
}

// Steps 2 to 5.
fn Case.decide(self) -> Bool {
  // Whatever is new, it takes a loss that the office can see: from its basis, from that with
  // replacements, or from that with the late reports too.
  claim if result {
    if @find_replacements() is some(made) {
      @shows_loss(made.basis)
        or @shows_loss(made.timely)
        or (@told_since(made.basis) is some(since)
          and @shows_lost_fields(@with_late_reports(made.basis, since)))
    } else {
      @shows_loss(@known.basis)
    }
  }

  found = @find_replacements() else return @is_taken_back(@known.basis)
  turn = @fate_of_last_turn(found.basis)

  // A replacement that came after other news is too late to spare the office a correction.
  is_wrong = turn is not :upheld or @is_taken_back(found.basis) or @is_taken_back(found.timely)
  is_wrong and not @is_made_good(@settled_changes(found, turn))
}

// Returns none unless one change has gone from the basis, and another is new. A replacement is
// judged by what the office could see when it got its last notice.
fn Case.find_replacements(self) -> Replacements? {
  claim if result is not none {
    any at in @known.basis { not @history.counts(at, @today) }
  }

  claim if has_only_new_secrets(@history, @permit, @known, @today) { result is none }

  arrived = candidates_of(@history, @permit, @known.basis, @today)
  if not arrived.any(one => not one.is_new and one.retraction is not none) { return none }
  if not arrived.any(one => one.is_new and one.retraction is none) { return none }

  all = in_applying_order(arrived)
  deeds = deeds_of(@history, @told_under, all)
  periods_from = if @known.periods is none { none } else { @told_under.periods_from }
  replacements.find(all, deeds, first_day_seen(all, deeds, periods_from, @told_since(@known.basis)))
}

// Returns whether the next notice puts right something that rests on a retracted part of the basis.
fn Case.is_taken_back(self, basis: [Size]) -> Bool {
  spec kept = @history.still_in_force(basis, @today)
  spec shown = view_of(@history, @permit, basis)
  spec saw_mistake = view_of(@history, @told_under, basis) != view_of(@history, @told_under, kept)
  claim if result {
    any at in basis { not @history.counts(at, @today) }
  }

  claim if result and not @has_two_lists() {
    shown != view_of(@history, @permit, kept) and saw_mistake
  }

  claim if result { @shows_loss(basis) }
  claim if identical(@told_under, @permit)
      and @known.fields == shown
      and @history.in_force(@today) == kept
      and @known.fields != view_of(@history, @permit, kept) {
    result
  }

  // It comes from nothing but what the office may see.
  spec now = stages_of(@history, @permit, @history.in_force(@today))
  spec by_fields = needs_correction(
    @known.fields,
    basis,
    shown,
    since_of(stages_of(@history, @told_under, basis)),
    stages_of(@history, @permit, kept),
    now,
  ) and saw_mistake
  claim result
    == if @has_two_lists() {
      (by_fields and now.last()?.view != @known.fields)
        or @corrects_periods(basis, periods_on(@history, @permit, @today))
    } else {
      by_fields
    }

  stages = timeline(@history, @permit, @history.in_force(@today))
  prove if @history.in_force(@today) == kept {
    identical(
      view_of(@history, @permit, @history.in_force(@today)),
      view_of(@history, @permit, kept),
    ) and every stage in stages { basis.has(stage.position) }
  }

  corrects_fields = @was_misinformed(basis, stages) and @could_see_mistake(basis)
  prove if (every at in basis { @history.counts(at, @today) }) { kept == basis }
  if not @has_two_lists() { return corrects_fields }

  // Before `periods_from` there's no day to judge, but a retracted move still needs correcting.
  (corrects_fields and view_after(stages) != @known.fields)
    or @corrects_periods(basis, periods_on(@history, @permit, @today))
}

// Whether the last notice had periods, and the office still asks for them.
fn Case.has_two_lists(self) -> Bool {
  @permit.periods_from is not none and @known.periods is not none
}

// The `since` of the last notice, had it been based on these changes.
fn Case.told_since(self, basis: [Size]) -> time.Date? {
  since_of(timeline(@history, @told_under, basis))
}

// ## Terms for the claims

// Whether the permit is the same, and nothing but retractions has happened since the last notice.
spec fn has_only_retractions(
  history: History,
  permit: Permit,
  known: Knowledge,
  today: time.Date,
  told_under: Permit?,
) -> Bool {
  (told_under is none or identical(told_under, permit))
    and known.fields == view_of(history, permit, known.basis)
    and history.in_force(today) == history.still_in_force(known.basis, today)
}

// Whether what stands of the basis gives other fields, by today's permit and by the earlier one.
spec fn has_lost_what_it_saw(
  history: History,
  permit: Permit,
  known: Knowledge,
  today: time.Date,
  told_under: Permit?,
) -> Bool {
  kept = known.basis.filter(at => history.counts(at, today))
  view_of(history, permit, known.basis) != view_of(history, permit, kept)
    and if told_under is some(earlier) {
      if earlier.view(history.replayed(known.basis)) returns shown {
        if earlier.view(history.replayed(kept)) returns stands { shown != stands }
      }
    }
}

// Whether each change that has come to count since the last notice is an update of hidden fields.
spec fn has_only_new_secrets(
  history: History,
  permit: Permit,
  known: Knowledge,
  today: time.Date,
) -> Bool {
  every at in history.in_force(today) { known.basis.has(at) or is_secret(history, permit, at) }
}

// Whether what stands of these changes gives another view by both permits, today or on a day of the
// periods. Days only mean something if the changes are by date, as a notice's basis is.
spec fn Case.shows_loss(self, changes: [Size]) -> Bool {
  kept = changes.filter(at => @history.counts(at, @today))
  @shows_lost_fields(changes)
    or (@has_two_lists()
      and if @history.are_by_date(changes) {
        any day: time.Date {
          day <= @today
            and shows_difference(@history, @permit, changes, kept, day)
            and shows_difference(@history, @told_under, changes, kept, day)
        }
      })
}

spec fn Case.shows_lost_fields(self, changes: [Size]) -> Bool {
  kept = changes.filter(at => @history.counts(at, @today))
  view_of(@history, @permit, changes) != view_of(@history, @permit, kept)
    and view_of(@history, @told_under, changes) != view_of(@history, @told_under, kept)
}
