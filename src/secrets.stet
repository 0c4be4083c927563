// A secret is an update of nothing but fields that aren't on an office's list. It mustn't sway that
// office's notices, so code that goes by the dates or the order of changes leaves it out first.
import time
import ./history { History }
import ./permit { Permit }

pub fn is_secret(history: History, permit: Permit, at: Int) -> Bool {
  entry = history.entries.get(at) else return false
  entry.change.effect.value is :update(update)
    and not permit.fields.any(name => update.details.has(name))
}

// Returns the other changes that count today, in the order that they apply.
pub fn visible_changes(history: History, permit: Permit, today: time.Date) -> List<Size> {
  claim result == without_secrets(history, permit, history.in_force(today))

  history.in_force(today).filter(at => not is_secret(history, permit, at))
}

pub spec fn without_secrets(history: History, permit: Permit, positions: [Size]) -> [Size] {
  positions.filter(at => not is_secret(history, permit, at))
}
