// Whether a retraction took back the last turn that an office was told of, which is the change on
// the day of its `since`. decision.stet has all the steps.
part of notices

type Fate =
  | upheld                      // It stands, or it came true after all.
  | withdrawn                   // It doesn't, but a late report alters that day anyway.
  | misleading(day: time.Date)  // Nothing but the retraction makes the notice wrong on that day.

// What stands of a basis may give the told fields by chance, as when a departure and the
// registration before it have both gone. So this judges a retraction beside the late reports.
fn Case.fate_of_last_turn(self, basis: [Size]) -> Fate {
  claim if result is not :upheld {
    @told_since(basis) is some(day) and @shows_lost_fields(@with_late_reports(basis, day))
  }

  since = @told_since(basis) else return :upheld
  told = @permit.view(@history.replay(basis))
  stages = timeline(@history, @permit, @history.in_force(@today))
  if came_true(told, since, [], stages, Set()) { return :upheld }

  updated = @with_late_reports(basis, since)
  kept = @history.still_in_force(updated, @today)
  (with_it, without_it) = (@history.replay(updated), @history.replay(kept))
  if @told_under.view(with_it) == @told_under.view(without_it)
      or not loses_something(@known.fields, @permit.view(with_it), @permit.view(without_it)) {
    return :upheld
  }

  if @permit.view(with_it) == told { :misleading(min(since, @today)) } else { :withdrawn }
}

// Returns the changes of the basis from `since` on, after all the others that count by then.
fn Case.with_late_reports(self, basis: [Size], since: time.Date) -> List<Size> {
  spec earlier = without_secrets(@history, @permit, @history.in_force(min(since, @today)))
  spec later = dated_from(@history, @permit, basis, since)
  claim result == earlier.filter(at => not later.has(at)) + later

  recent = dated_from(@history, @permit, basis, since)
  is_recent = Set.of(recent)
  visible_changes(@history, @permit, min(since, @today)).filter(at => not is_recent.has(at))
    + recent
}

fn dated_from(history: History, permit: Permit, basis: [Size], day: time.Date) -> List<Size> {
  claim result == basis.filter(at => is_seen_from(history, permit, at, day))

  basis.filter(at => not is_secret(history, permit, at) and day <= history.entries[at].change.date)
}

// ## Terms for the claims

spec fn is_seen_from(history: History, permit: Permit, at: Int, day: time.Date) -> Bool {
  not is_secret(history, permit, at)
    and history.entries.get(at) is some(entry)
    and day <= entry.change.date
}
