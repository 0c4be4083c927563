// Nothing in a notice depends on the fields or places that are hidden from its office.
import ./changes { Change }
import ./notices { Notice, translate }
import ./permit { Permit }
import ./testing/samples {
  caught_up_on, deregister, history_of, march, move, permit_for, register, update,
}
import ./testing/stories { after_retracting, billing_from, notice_after, wrong_move }

test "a change to a hidden field gives no notice, and doesn't show in another's date" {
  history = history_of([register("c1", 2, "Au"), update("c2", 5, "religion", "ev")])
  expect notice_after(2, history, ["Au"]) is none
  expect notice_after(1, history, ["Au"])?.since == march(2)
}

test "the retraction of a hidden field doesn't show in the next notice" {
  notice = after_retracting(update("c2", 5, "religion", "ev"), 5, [move("c3", 9, "Berg")], ["Au"])
  expect notice?.is_correction == false
}

test "a hidden change doesn't decide whether a notice is a correction" {
  // The move to Berg is reported again for earlier days, and was already over by the 8th.
  later = [move("c4", 3, "Berg", "Gasse 2"), move("c5", 4, "Celle")]
  hidden = update("c3", 8, "religion", "ev")
  var history = history_of([register("c1", 1, "Au"), wrong_move(), hidden])
  known = caught_up_on(10, history, permit_for(["Berg"]))
  history.retract(1)
  for change in later { _ = history.add(change) }

  expect translate("h1", history, permit_for(["Berg"]), known, march(31))
    == after_retracting(wrong_move(), 10, later, ["Berg"])
}

// ## Pairs of stories

// Au is the territory. A secret is told in just one of two stories that are otherwise the same.
type Day = Int where 1 <= it <= 4
type Action = move_in | move_within | move_out | rename | deregister | register_again | secret
data Act { day: Day, action: Action, is_wrong: Bool }
type Acts = List<Act> where it.size <= 5

fn Act.change(self, outside: Str) -> Change {
  match @action {
    :move_in => move("c", @day, "Au")
    :move_within => move("c", @day, "Au", "Gasse 2")
    :move_out => move("c", @day, outside, "{outside}er Weg")
    :rename => update("c", @day, "name", "Maier")
    :deregister => deregister("c", @day)
    :register_again => register("c", @day, "Au")
    :secret => update("c", @day, "religion", "ev")
  }
}

// The office catches up on the early acts. Then the wrong ones are retracted, and the late ones
// come.
fn notice_of_story(early: [Act], late: [Act], outside: Str, office: Permit) -> Notice? {
  var history = history_of([register("c", 1, "Au")] + early.map(act => act.change(outside)))
  known = caught_up_on(4, history, office)
  for at, act in early {
    if act.is_wrong { history.retract(at + 1) }
  }

  for act in late { _ = history.add(act.change(outside)) }
  translate("h1", history, office, known, march(31))
}

fn visible_acts(acts: [Act]) -> List<Act> { acts.filter(act => act.action is not :secret) }

test "a notice is the same whatever is hidden from the office" (early: Acts, late: Acts) {
  office = each(permit_for(["Au"]), billing_from(2))
  expect notice_of_story(early, late, "Berg", office)
    == notice_of_story(visible_acts(early), visible_acts(late), "Celle", office)
}

test "in every short story, a notice is the same with a secret as without" {
  office = each(permit_for(["Au"]), billing_from(1))
  actions = [Action.move_in, :move_within, :move_out, :rename]
  wrong = Act { day: each(1..=3), action: each(actions), is_wrong: true }
  secret = Act { day: each(1..=3), action: :secret, is_wrong: each(false, true) }
  acts = actions.flat_map(action => [
    Act { day: 1, action, is_wrong: false },
    Act { day: 2, action, is_wrong: false },
  ])
  for first in acts {
    for second in acts {
      plain = notice_of_story([wrong], [first, second], "Berg", office)
      expect notice_of_story([wrong, secret], [first, second], "Berg", office) == plain
      expect notice_of_story([wrong], [first, secret, second], "Berg", office) == plain
    }
  }
}
