// Whether a retraction took back the fields that an office holds. decision.stet has all the steps.
part of notices

// Returns whether the office's last notice showed it something that has since been taken back.
fn Case.was_misinformed(self, basis: [Size], stages: [Stage]) -> Bool {
  spec shown = view_of(@history, @permit, basis)
  spec stands = view_of(@history, @permit, @history.still_in_force(basis, @today))
  claim result == needs_correction(
    @known.fields,
    basis,
    shown,
    since_of(stages_of(@history, @told_under, basis)),
    stages_of(@history, @permit, @history.still_in_force(basis, @today)),
    stages,
  )
  claim if result { shown != stands }
  claim if @known.fields == shown
      and shown != stands
      and view_after(stages) == stands
      and (every stage in stages { basis.has(stage.position) }) {
    result
  }

  kept = @history.still_in_force(basis, @today)
  if kept.size == basis.size { return false }

  told = @permit.view(@history.replay(basis))
  since = @told_since(basis)
  standing = timeline(@history, @permit, kept)
  loses_something(@known.fields, told, view_after(standing))
    and not came_true(told, since, standing, stages, Set.of(basis))
}

// Returns whether what has been taken back was visible to the office when it got its last notice.
fn Case.could_see_mistake(self, basis: [Size]) -> Bool {
  claim result
    == (view_of(@history, @told_under, basis)
      != view_of(@history, @told_under, @history.still_in_force(basis, @today)))

  kept = @history.still_in_force(basis, @today)
  @told_under.view(@history.replay(basis)) != @told_under.view(@history.replay(kept))
}

// `told` is worked out by today's permit. If that has been edited, it may have fields that the
// office was never shown, and those don't count.
fn loses_something(held: Fields?, told: Fields?, standing: Fields?) -> Bool {
  claim result == is_contradicted(held, told, standing)
  claim if held == told { result == (told != standing) }
  claim if told == standing { not result }

  (some(has), some(was), some(stands)) = (held, told, standing) else return told != standing
  (was.keys() + stands.keys()).any(
    name => was.get(name) == has.get(name) and was.get(name) != stands.get(name)
  )
}

// A later change may have made it true after all, as when a move is retracted only to be reported
// again with another date. What was only so before the last change that stands doesn't count, and
// nor does what was over by `since`.
fn came_true(
  told: Fields?,
  since: time.Date?,
  standing: [Stage],
  stages: [Stage],
  basis: Set<Size>,
) -> Bool {
  claim result == any count in 0..=stages.size {
    bears_out(stages, count, told, since) and every at in count..stages.size {
      not basis.has(stages[at].position) and not precedes(stages[at], standing)
    }
  }

  claim if (every stage in stages { basis.has(stage.position) }) {
    result == (told == view_after(stages))
  }

  last_old = stages.find_last_where(
    stage => basis.has(stage.position) or (standing.last() is some(last) and stage.is_before(last))
  )
  for count in (last_old else -1) + 1..stages.size + 1 {
    if bears_out(stages, count, told, since) { return true }
  }

  false
}

// Whether the view after the first `count` stages is `told`, and isn't over before `since`.
fn bears_out(stages: [Stage], count: Int, told: Fields?, since: time.Date?) -> Bool {
  claim result == (stages.get(count - 1)?.view == told and not is_over_by(since, stages, count))

  start = stages.get(count - 1)
  if start?.view != told { return false }

  (some(day), some(end)) = (since, stages.get(count)?.date) else return true
  day < end or start?.date == day
}

// ## Terms for the claims

// What the office was told is contradicted by the changes that stand, and hasn't been so at any
// time from `since` on, after the last of those that it can see.
spec fn needs_correction(
  held: Fields?,
  basis: [Size],
  told: Fields?,
  since: time.Date?,
  standing: [Stage],
  stages: [Stage],
) -> Bool {
  is_contradicted(held, told, standing.last()?.view) and not any count in 0..=stages.size {
    bears_out(stages, count, told, since) and every at in count..stages.size {
      not basis.has(stages[at].position) and not precedes(stages[at], standing)
    }
  }
}

spec fn is_contradicted(held: Fields?, told: Fields?, standing: Fields?) -> Bool {
  if held is some(has) and told is some(was) and standing is some(stands) {
    any name: Text {
      was.get(name) == has.get(name) and was.get(name) != stands.get(name)
    }
  } else {
    told != standing
  }
}

// Whether this comes before the last of the stages that stand.
spec fn precedes(stage: Stage, standing: [Stage]) -> Bool {
  last = standing.last() else return false
  stage.date < last.date or (stage.date == last.date and stage.position < last.position)
}

// Whether the stretch after the first `count` stages began before this day, and ended before it
// too.
spec fn is_over_by(since: time.Date?, stages: [Stage], count: Int) -> Bool {
  (some(day), some(next)) = (since, stages.get(count)) else return false
  stages.get(count - 1)?.date != day
    and if day_before(next.date) is some(last_day) { last_day < day }
}
