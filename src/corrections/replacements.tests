import ../changes { Change }
import ../history { Span }
import ../permit { Fields }
import ../testing/samples { deregister, history_of, march, move, permit_for, register, update }

// Au's office was told of `told`. Then one batch retracts some of those, and reports `new`.
fn replacements_of(
  told: [Change],
  retracted: [Size],
  new: [Change],
  first_day: Int = 1,
) -> Replacements {
  batch = Span { start: told.size, end: told.size + new.size }
  var candidates = List<Candidate>()
  for position, change in told + new {
    candidates.push(Candidate {
      position,
      date: change.date,
      is_new: position >= told.size,
      retraction: if retracted.has(position) { :in_batch(batch) } else { none },
    })
  }

  candidates.sort_by(one => one.date)
  deeds = deeds_of(history_of(told + new), permit_for(["Au"]), candidates)
  find(candidates, deeds, march(first_day))
}

fn moved_out() -> List<Change> { [register("c0", 2, "Au"), move("c1", 5, "Berg")] }

test "a replacement takes the retracted change's place, beside one that has none" {
  expect replacements_of(moved_out(), [0, 1], [register("c2", 2, "Au")]).basis == [2, 1]
  expect replacements_of(moved_out(), [0, 1], [deregister("c2", 5)]).basis == [0, 2]
}

test "a replacement may have several parts" {
  new = [register("c2", 1, "Celle"), move("c3", 2, "Au")]
  expect replacements_of(moved_out(), [0], new).basis == [2, 3, 1]
}

test "another date only replaces a change if no day that counts shows it" {
  expect replacements_of(moved_out(), [1], [move("c2", each(4, 6), "Berg")]).basis == [0, 1]
  expect replacements_of(moved_out(), [0], [register("c2", each(1, 3), "Au")], first_day: 3).basis
    == [2, 1]

  moved_on = moved_out() + [move("c2", 7, "Celle")]
  expect replacements_of(moved_on, [2], [move("c3", 8, "Celle"), move("c4", 9, "Berg")]).basis
    == [0, 1, 3]
}

test "a move that's reported again for a later day doesn't replace some other retracted change" {
  told = moved_out() + [move("c2", 7, "Celle")]
  expect replacements_of(told, [1, 2], [move("c3", 6, "Berg")]).basis == [0, 1]
  expect replacements_of(told, [1, 2], [move("c3", 7, "Celle", "Gasse 2")]).basis == [0, 1, 3]
}

test "a replacement is only timely if any news before it is dated after the basis" {
  (day, timely) = each((6, [3, 1]), (3, [0, 1]))
  found =
    replacements_of(moved_out(), [0], [move("c2", day, "Au", "Gasse 2"), register("c3", 2, "Au")])
  expect found.basis == [3, 1] and found.timely == timely
}

type Day = Int where 1 <= it <= 4
type Report = register(is_inside: Bool) | move(is_inside: Bool) | rename(is_back: Bool) | deregister
type Reports = List<(Day, Report)> where it.size <= 5

fn change_of(day: Day, report: Report) -> Change {
  match report {
    :register(is_inside) => register("c", day, if is_inside { "Au" } else { "Berg" })
    :move(is_inside) => move("c", day, if is_inside { "Au" } else { "Berg" })
    :rename(is_back) => update("c", day, "name", if is_back { "Müller" } else { "Maier" })
    :deregister => deregister("c", day)
  }
}

test "the replacements alter no day's view" (first: Reports, second: Reports, first_day: Day) {
  told = [register("c", 1, "Au")] + first.map(((day, report)) => change_of(day, report))
  new = second.map(((day, report)) => change_of(day, report))
  history = history_of(told + new)
  retracted: List<Size> = each([0], [1], [0, 2], [0, 1, 2, 3, 4, 5])
  found = replacements_of(told, retracted, new, first_day)
  for day in first_day..=4 {
    view: Fields? = permit_for(["Au"]).view(history_of(told).state_on(march(day)))
    for basis in [found.basis, found.timely] {
      dated = basis.filter(at => history.entries[at].change.date <= march(day))
      expect permit_for(["Au"]).view(history.replay(dated)) == view
    }
  }
}
