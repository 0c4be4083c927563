// Tells each story twice. In one the office hears of a household before a mend, and in the other
// only after it. Few stories have a mend that can't be seen and then matters, so this draws many.
import random
import ./changes { Change }
import ./history { History, Span }
import ./notices { Knowledge, Notice }
import ./permit { Fields, Permit }
import ./testing/samples {
  caught_up_on, deregister, history_of, march, move, permit_for, register, update,
}

const last_day = 6

fn draw_change(edit rng: random.Rng) -> Change {
  day = 1 + rng.below(last_day)
  match rng.below(10) {
    0 => register("c", day, "Au")
    1 => register("c", day, "Berg")
    2 => move("c", day, "Au")
    3 => move("c", day, "Au", "Gasse 2")
    4 => move("c", day, "Berg")
    5 => move("c", day, "Berg", "Gasse 2")
    6 => update("c", day, "name", "Maier")
    7 => update("c", day, "name", "Müller")
    8 => update("c", day, "religion", "ev")
    else => deregister("c", day)
  }
}

fn is_hidden(change: Change) -> Bool {
  change.effect.value is :update(hidden) and hidden.details.has("religion")
}

// Replaces a change, and returns whether that leaves the office's view of every day as it was. The
// replacement may have another date, another effect or both, and may take two changes.
fn draw_mend(edit history: History, office: Permit, edit rng: random.Rng) -> Bool {
  views = daily_views(history, office)
  at = rng.below(history.entries.size)
  wrong = history.entries[at].change
  var first = draw_change(edit rng)
  if rng.below(2) == 0 { first.date = wrong.date }
  if rng.below(2) == 0 { first.effect = wrong.effect }

  // An update of a hidden field mustn't sway a notice, so it can't pair with any other change.
  if is_hidden(wrong) != is_hidden(first) { return false }

  second = draw_change(edit rng)
  parts: List<List<Change>> = [[first], [second], [first, second]]
  replacement = parts.first_where(
    changes => daily_views(replaced(history, at, changes, :same_batch), office) == views
  ) else return false
  if replacement == [second] { return false }

  history = replaced(history, at, replacement, Timing.all[rng.below(3)])
  not has_void_arrival(history, from: history.entries.size - replacement.size)
}

// Whether a change from this position on is a move into the territory, of a household that isn't
// registered then. That may be news which was held for later, and rule 11 keeps that ordinary.
fn has_void_arrival(history: History, from: Int) -> Bool {
  order = history.in_force(march(last_day))
  for done, at in order {
    is_arrival = history.entries[at].change.effect.value is :move(to) and to.address.town == "Au"
    if at >= from and is_arrival and history.replay(order[..done]) is none { return true }
  }

  false
}

// When the retraction comes.
type Timing = batch_before | same_batch | batch_after

fn replaced(history: History, at: Size, replacement: [Change], timing: Timing) -> History {
  var mended = copy history
  for change in replacement { _ = mended.add(change) }
  (start, end) = (history.entries.size, mended.entries.size)
  mended.retract(at, :in_batch(match timing {
    :batch_before => Span { start, end: start }
    :same_batch => Span { start, end }
    :batch_after => Span { start: end, end }
  }))

  mended
}

// Periods leave out the days before them, but for those that decide `since`.
fn daily_views(history: History, office: Permit) -> List<Fields?> {
  views = List.filled_by(last_day, at => office.view(history.state_on(march(at + 1))))
  eve_of_since = views.find_last_where(view => view != views[last_day - 1]) else 0
  views[min((office.periods_from?.day else 1) - 1, eve_of_since)..]
}

fn next_notice(history: History, office: Permit, known: Knowledge) -> Notice? {
  notices.translate("h1", history, office, known, march(last_day))
}

fn check_story(office: Permit, edit rng: random.Rng) {
  var history = history_of([register("c", 1, "Au")])
  for _ in 0..rng.below(5) { _ = history.add(draw_change(edit rng)) }
  told_before = caught_up_on(last_day, history, office)
  if not draw_mend(edit history, office, edit rng) { return }

  told_after = caught_up_on(last_day, history, office)
  for step in 0..4 {
    // With no change since the mend's own retraction, another would count as part of its batch.
    is_mend_open = step == 0
      and history.entries.any(entry => entry.retraction?.span().start == history.entries.size)
    if rng.below(2) == 0 and not is_mend_open {
      history.retract(rng.below(history.entries.size))
    } else {
      _ = history.add(draw_change(edit rng))
    }

    expect next_notice(history, office, told_before) == next_notice(history, office, told_after)
  }
}

test "after a mend that an office can't see, its notices are as if all had been right at once" {
  office = Permit { ..permit_for(["Au"]), periods_from: each(none, march(1), march(3), march(9)) }
  var rng = random.new(each(1..=4))
  for _ in 0..2000 { check_story(office, edit rng) }
}
