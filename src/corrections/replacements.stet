// The registry doesn't say which change replaces which. This finds the new changes that can take
// the place of retracted ones, without altering an office's view of any day. It's only given what
// that office may see.
import time
import ../changes { Address, Effect, Household }
import ../history { History }
import ../periods { day_before }
import ../permit { Permit }
import ./candidates { Candidate, positions_of }

// From this many changes on, a history is too long to go through once for each new one.
const long_history = 300

// A value for each field on the office's list.
pub type Values = List<Text?>

// What an office sees of a household, or would if it moved in. `place` is none outside the
// territory.
pub data Outline { place: Values?, details: Values }

// An effect, less all that's hidden. An update has none for a field that it leaves alone.
pub type Deed = register(Outline) | move(place: Values?) | update(List<Text??>) | deregister

// Returns a deed for each candidate, in the same order.
pub fn deeds_of(history: History, permit: Permit, candidates: [Candidate]) -> List<Deed> {
  candidates.map(one => deed_of(history.entries[one.position].change.effect.value, permit))
}

pub fn deed_of(effect: Effect, permit: Permit) -> Deed {
  match effect {
    :register(household) => :register(Outline {
      place: place_of(household.address, permit),
      details: permit.fields.map(name => copy household.details.get(name)),
    })
    :move(move) => :move(place_of(move.address, permit))
    :update(update) => :update(permit.fields.map(name => copy update.details.get(name)))
    :deregister => :deregister
  }
}

fn place_of(address: Address, permit: Permit) -> Values? {
  if not permit.covers(address) { return none }

  resident = Household { address }
  permit.fields.map(name => resident.field(name))
}

fn Deed.apply(self, edit state: Outline?) {
  match self {
    :register(outline) => state = outline
    :move(place) => if edit state is some(outline) { outline.place = place }
    :update(details) => if edit state is some(outline) {
      for at, detail in details {
        if detail is some(value) { outline.details[at] = value }
      }
    }
    :deregister => state = none
  }
}

fn look_alike(a: Outline?, b: Outline?) -> Bool {
  a == b or (a?.place is none and b?.place is none)
}

// A point in a household's history: just before the change at this position came, just after it, or
// after all the changes and retractions so far.
type Point = before(Size) | after(Size) | end

// A retraction counts from the first change of its batch on.
fn Point.has_retracted(self, candidate: Candidate) -> Bool {
  batch = candidate.retraction?.span() else return false
  match self {
    :before(position) => batch.end <= position
    :after(position) => batch.start <= position
    :end => true
  }
}

fn Point.has_as_new(self, candidate: Candidate) -> Bool {
  has_arrived = match self {
    :before(position) => candidate.position < position
    :after(position) => candidate.position <= position
    :end => true
  }

  candidate.is_new and has_arrived and not @has_retracted(candidate)
}

pub data Replacements {
  // What the last notice would have been based on, had the replacements come before it.
  basis: List<Size>,
  // The same, but without the replacements that came after other news.
  timely: List<Size>,
  // Those of them whose date had surely come by the last notice.
  due: List<Size>,
  // How many changes had arrived by the end of the last batch that retracted any.
  count_at_retraction: Size,
}

// The candidates are in the order that they apply, each with its deed. A day before `first_day`
// needn't keep its view.
pub fn find(candidates: [Candidate], deeds: [Deed], first_day: time.Date?) -> Replacements {
  told = positions_of(candidates, candidate => not candidate.is_new)
  last_day = candidates.last_where(candidate => not candidate.is_new)?.date
  var story = Story { candidates, deeds, chosen: Set.of(told), first_day, timely: told }

  arrivals = positions_of(candidates, candidate => candidate.is_new).sorted()
  for round in arrivals.chunks(round_size(candidates.size)) {
    // A replacement may come a batch before its retraction. It has to be found before the next
    // change is looked at, or that would seem to be news that came first.
    story.replace_at(:before(round[0]))
    story.replace_at(:after(round[round.size - 1]))
  }

  // There may be retractions after the last new change.
  story.replace_at(:end)

  timely = Set.of(story.timely)
  Replacements {
    basis: story.basis(),
    timely: story.timely,
    due: positions_of(
      candidates,
      one => timely.has(one.position) and last_day is some(day) and one.date <= day,
    ),
    count_at_retraction: candidates.filter_map(one => one.retraction?.span().end).max() else 0,
  }
}

// Returns the first day whose view a replacement has to keep. It may alter the days before the
// office's periods, or else the date of the first registration, unless that would move `since`.
pub fn first_day_seen(
  candidates: [Candidate],
  deeds: [Deed],
  periods_from: time.Date?,
  since: time.Date?,
) -> time.Date? {
  start = periods_from else first_registration(candidates, deeds)
  min(try start, try day_before(try since))
}

// Returns the date of the first registration, as it was or as it's been mended, whichever is later.
fn first_registration(candidates: [Candidate], deeds: [Deed]) -> time.Date? {
  var registrations = List<Candidate>()
  for at, deed in deeds {
    if deed is :register(_) { registrations.push(candidates[at]) }
  }

  was = registrations.filter(one => not one.is_new).map(one => one.date)
  now = registrations.filter(one => one.retraction is none).map(one => one.date)
  max(try was.min(), try now.min())
}

// Returns how many new changes to take at a time. One at a time is exact, but each round goes
// through all the candidates, so that takes up to count² steps. Dividing by a size that grows with
// the square keeps them near `long_history`², until there's just one round.
fn round_size(count: Size) -> Int { 1 + (count / long_history).pow(2) }

data Story {
  // These are in the order that they apply. A replacement is no longer new once it's been found.
  candidates: List<Candidate>,
  deeds: [Deed],
  // The changes with these positions always give each day the view that it had in the last notice.
  chosen: Set<Size>,
  first_day: time.Date?,
  // How many changes have been dropped with nothing in their place.
  vacancies: Int = 0,
  // The basis at the last point when any news so far was dated after all of it.
  timely: List<Size>,
}

fn Story.has(self, candidate: Candidate) -> Bool { @chosen.has(candidate.position) }

fn Story.basis(self) -> List<Size> { positions_of(@candidates, candidate => @has(candidate)) }

// Makes the replacements that are possible at this point. With all the new changes that the office
// can't see, some retracted ones can go. The new ones that are needed after that have replaced
// them.
fn Story.replace_at(edit self, point: Point) {
  added = @add_unseen(one => point.has_as_new(one))
  first_news = @candidates.first_where(one => point.has_as_new(one) and not @has(one))?.date
  dropped = @drop_unseen(one => point.has_retracted(one))
  needless = @drop_unseen(one => one.is_new)

  @count_vacancies(dropped: dropped.size, needed: added - needless.size)
  @fill_vacancies(needless, point)
  @accept_replacements()
  @note_if_timely(first_news)
}

// A replacement may have several parts, so more changes may be needed than were dropped. The extra
// parts don't make up for a later vacancy.
fn Story.count_vacancies(edit self, dropped: Int, needed: Int) {
  @vacancies = max(@vacancies + dropped - needed, 0)
}

// A change that no day needs, such as a second move outside the territory, may be replaced by
// another such. That has to be in the basis, since a later retraction may uncover it.
fn Story.fill_vacancies(edit self, needless: [Size], point: Point) {
  spares = Set.of(@spares_among(Set.of(needless), point).first_items(@vacancies))
  filled = @add_unseen(one => spares.has(one.position))
  @vacancies -= filled
}

fn Story.accept_replacements(edit self) {
  for edit candidate in @candidates {
    if @chosen.has(candidate.position) { candidate.is_new = false }
  }
}

// `first_news` is the earliest date of a new change that the office can see.
fn Story.note_if_timely(edit self, first_news: time.Date?) {
  is_late = first_news is some(day) and @candidates.any(one => @has(one) and day <= one.date)
  if not is_late { @timely = @basis() }
}

// Returns those that may fill a vacancy, as they arrived. While a retracted change is still chosen,
// they may only be unseen because it covers them. So they then need the date of a dropped one.
fn Story.spares_among(self, needless: Set<Size>, point: Point) -> List<Size> {
  has_cover = @candidates.any(one => @has(one) and point.has_retracted(one))
  var dates = Set<time.Date>()
  for candidate in @candidates {
    if not candidate.is_new and not @has(candidate) { dates.add(candidate.date) }
  }

  positions_of(
    @candidates,
    one => needless.has(one.position) and (not has_cover or dates.has(one.date)),
  ).sorted()
}

// Chooses each wanted change that alters no day's view, and returns how many. It goes backward,
// since one change may need a later one to cover it.
fn Story.add_unseen(edit self, is_wanted: fn(Candidate) -> Bool) -> Int {
  var states = Map<Size, Outline?>(), state: Outline? = none
  for at, candidate in @candidates {
    if @has(candidate) {
      @deeds[at].apply(edit state)
    } else if is_wanted(candidate) {
      states[at] = state
    }
  }

  var later = List<Size>(), count = 0
  for at, candidate in reverse @candidates {
    if states.get(at) is some(before) and not @is_seen(at, before, later) {
      @chosen.add(candidate.position)
      count += 1
    }

    if @has(candidate) { later.push(at) }
  }

  count
}

// Drops each unwanted change that no day's view needs, and returns their positions.
fn Story.drop_unseen(edit self, is_unwanted: fn(Candidate) -> Bool) -> List<Size> {
  var later = List<Size>()
  for at, candidate in reverse @candidates {
    if @has(candidate) { later.push(at) }
  }

  var dropped = List<Size>(), state: Outline? = none
  while later.pop() is some(at) {
    candidate = @candidates[at]
    if is_unwanted(candidate) and not @is_seen(at, state, later) {
      @chosen.swap_remove(candidate.position)
      dropped.push(candidate.position)
    } else {
      @deeds[at].apply(edit state)
    }
  }

  dropped
}

// Whether some day ends with another view if the candidate at this index is chosen than if it
// isn't. `later` has the indexes of the chosen ones that apply after it, with the last first.
fn Story.is_seen(self, at: Size, before: Outline?, later: [Size]) -> Bool {
  var with_it = copy before, without_it = copy before
  var day = max(@candidates[at].date, @first_day else @candidates[at].date)
  @deeds[at].apply(edit with_it)
  for next in reverse later {
    next_day = @candidates[next].date
    if with_it == without_it { return false }
    if day < next_day and not look_alike(with_it, without_it) { return true }

    day = max(day, next_day)
    @deeds[next].apply(edit with_it)
    @deeds[next].apply(edit without_it)
  }

  not look_alike(with_it, without_it)
}
