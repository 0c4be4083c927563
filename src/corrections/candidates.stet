// A household's changes, as the two searches see them: which are new to an office, and which are
// gone.
import time
import ../history { History, Retraction }
import ../permit { Permit }
import ../secrets { is_secret }

// A change is new if the office's last notice wasn't based on it. It counts today just if it has no
// `retraction`.
pub data Candidate { position: Size, date: time.Date, is_new: Bool, retraction: Retraction? }

// Returns them in the order that they arrived.
pub fn candidates_of(
  history: History,
  permit: Permit,
  basis: [Size],
  today: time.Date,
) -> List<Candidate> {
  claim identical(result, candidates_among(history, permit, basis, today, history.entries.size))
  claim every one in result {
    not is_secret(history, permit, one.position)
      and one.is_new == not basis.has(one.position)
      and (one.retraction is none) == history.counts(one.position, today)
  }

  told = Set.of(basis)
  var candidates = List<Candidate>()
  for position in 0..history.entries.size {
    invariant identical(candidates, candidates_among(history, permit, basis, today, position))

    if candidate_at(history, permit, position, not told.has(position), today) is some(one) {
      candidates.push(one)
    }
  }

  candidates
}

// Returns none for a secret, and for a new change whose date hasn't come.
fn candidate_at(
  history: History,
  permit: Permit,
  position: Size,
  is_new: Bool,
  today: time.Date,
) -> Candidate? {
  entry = history.entries[position]
  is_in_future = today < entry.change.date
  if is_secret(history, permit, position) or (is_new and is_in_future) { return none }

  // A change that the office was told while the clock was ahead is in the future again. It's gone
  // as if it were retracted, but nothing records when the clock went back. So it's gone from the
  // outset.
  var retraction = entry.retraction
  if retraction is none and is_in_future { retraction = :in_advance }

  Candidate { position, date: entry.change.date, is_new, retraction }
}

pub fn in_applying_order(take candidates: List<Candidate>) -> List<Candidate> {
  candidates.sort_by(one => one.date)
  candidates
}

pub fn positions_of(candidates: [Candidate], is_wanted: fn(Candidate) -> Bool) -> List<Size> {
  candidates.filter_map(one => if is_wanted(one) { some(one.position) } else { none })
}

// The candidates among the first `count` changes.
pub spec fn candidates_among(
  history: History,
  permit: Permit,
  basis: [Size],
  today: time.Date,
  count: Int,
) -> [Candidate] {
  if not 0 < count <= history.entries.size { return [] }

  earlier = candidates_among(history, permit, basis, today, count - 1)
  last =
    candidate_at(history, permit, count - 1, not basis.has(count - 1), today) else return earlier
  earlier + [last]
}
