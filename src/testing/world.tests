// Takes each step in both a real Distributor and the model, and checks every notice that's written.
import format
import ../changes { Address, Batch, Change, Effect, Household, Move, Update }
import ../desk { Outcome }
import ../distributor { Distributor }
import ../ledger { Ledger }
import ../notices { Notice, View }
import ../permit { Permit }
import ./method { find_replacements, is_made_good, needs_correction }
import ./model {
  Basis, Day, Family, Model, Office, Place, Report, Reported, model_order, model_previous,
  model_since, model_view, permits,
}
import ./samples { march }

pub type Ahead = Int where 0 <= it <= 2  // How many other reports come first.

pub type Step =
  | report(Family, Day, Report)
  | retract(steps_back: u8)
  | mend(steps_back: u8)  // It's retracted, and reported again.
  | retract_early(Ahead)
  | set_date(Day)
  | dispatch(Office)
  | settle(Office, is_taken: Bool)
  | reject(Office, Family)
  | fall_out_of_step(Office)
  | catch_up
  | restart
  | edit_permit(Office, like: Office)
  | set_periods_from(Office, Day?)

// Random steps seldom retract what an office has heard, so tests that take these do little else.
pub data Rumor { day: Day, report: Report, is_wrong: Bool }
pub type Rumors = List<Rumor> where it.size <= 5

table address_of(place: Place) -> Address {
  :au_north => Address { town: "Au", district: "Nord", postcode: "1", street: "au_north" }
  :au_south => Address { town: "Au", district: "Süd", postcode: "1", street: "au_south" }
  :berg     => Address { town: "Berg", postcode: "2", street: "berg" }
  :abroad   => Address { town: "Wien", postcode: "3", street: "abroad" }
}

fn effect_of(report: Report) -> Effect {
  match report {
    :register(place) => :register(Household { address: address_of(place) })
    :move(place) => :move(Move { address: address_of(place) })
    :update(detail, value) => {
      var update = Update { details: Map() }
      update.details[detail.name] = if value is some(given) { given.name } else { none }
      :update(update)
    }
    :deregister => :deregister
  }
}

pub type World {
  pub readonly distributor: Distributor,
  pub readonly model: Model = Model {},
  max_notices: Size,
  // The basis of the last notice that was sent, by the office and the household.
  sent_from: Map<(Office, Text), Basis> = Map(),
  retracted_early: Set<Int> = Set(),
}

pub fn World.new(max_notices: Size) -> World {
  distributor = Distributor.new(Ledger.new(), permits(), march(2))
  var world = World { distributor, max_notices }
  world.report(:h1, 1, :register(:au_north))
  world.report(:h2, 1, :register(:berg))
  world
}

pub fn World.step(edit self, step: Step) {
  match step {
    :report(family, day, report) => @report(family, day, report)
    :retract(steps_back) => @retract(@model.reports.size - 1 - steps_back % @model.reports.size)
    :mend(steps_back) => {
      at = @model.reports.size - 1 - steps_back % @model.reports.size
      Reported { family, day, report, .. } = @model.reports[at]
      @retract(at)
      @report(family, day, report)
    }
    :retract_early(ahead) => {
      @receive(Batch { retractions: ["c{@model.reports.size + ahead}"] })
      @retracted_early.add(@model.reports.size + ahead)
    }
    :set_date(day) => {
      if day < @model.today {
        @model.was_taken_back = true
        @model.was_right.clear()
      }

      if @model.periods_from.any((_, from) => @model.today < from <= day) {
        @model.forget_unrecorded_terms()
      }

      @model.today = day
      @distributor.set_date(march(day))
    }
    :dispatch(office) => @dispatch(office)
    :settle(office, is_taken) => @settle(office, if is_taken { :taken } else { :recalled })
    :reject(office, family) => {
      @dispatch(office)
      @settle(office, :taken_except(Set.of([copy family.name])))
    }
    :fall_out_of_step(office) => if @distributor.outstanding(office.name) is not none {
      @distributor.apply(:fell_out_of_step(office.name))
    }
    :catch_up => @catch_up()
    :restart => @restart_from_snapshot()
    :edit_permit(office, like) => {
      @model.forget_unrecorded_terms()
      @model.edited[office] = like
      @restart_from_snapshot()
    }
    :set_periods_from(office, day) => {
      @model.forget_unrecorded_terms()
      @model.periods_from.swap_remove(office)
      if day is some(from) { @model.periods_from[office] = from }
      @restart_from_snapshot()
    }
  }

  @end_needless_rejections()
  @model.note_who_is_right()
}

pub fn World.give_all_periods(edit self, from: Day?) {
  for office in Office.all { @step(:set_periods_from(office, from)) }
}

pub fn World.report(edit self, family: Family, day: Day, report: Report) {
  effect = format.Flat(effect_of(report))
  change = Change { id: "c{@model.reports.size}", household: family.name, date: march(day), effect }
  @receive(Batch { changes: [change] })
  is_retracted = @retracted_early.has(@model.reports.size)
  @model.reports.push(Reported { family, day, report, is_retracted })
  @model.note_who_is_right()
}

pub fn World.retract(edit self, at: Size) {
  @receive(Batch { retractions: ["c{at}"] })
  if not @model.reports[at].is_retracted { @model.reports[at].retracted_at = @model.reports.size }
  @model.reports[at].is_retracted = true
  @model.was_taken_back = true
  for office in Office.all {
    @model.was_right.swap_remove((office, copy @model.reports[at].family.name))
  }

  @model.note_who_is_right()
}

fn World.receive(edit self, take batch: Batch) {
  @distributor.ledger.registry.check(batch)
  @distributor.apply(:received(batch))
}

pub fn World.dispatch(edit self, office: Office) {
  if @distributor.outstanding(office.name) is not none { return }
  @check_previous(office)
  delivery = @distributor.compose(office.name, @max_notices, Moment.epoch()) else return
  for item in delivery.items {
    family = Family.from_name(item.notice.household) else panic("there are no others")
    @check_view(office, family, item.notice)
    @check_correction(office, family, item.notice)
    @compare_with_method(office, family, item.notice)
    @sent_from[(office, item.notice.household)] = Basis {
      order: model_order(@model.reports, @model.today, family),
      permit: @model.permit(office),
      periods_from: @model.periods_from.get(office),
    }
  }

  @distributor.apply(:dispatched(office.name, delivery))
}

fn World.settle(edit self, office: Office, outcome: Outcome) {
  delivery = @distributor.outstanding(office.name) else return
  if outcome is not :recalled {
    for item in delivery.items {
      key = (office, item.notice.household)
      if outcome is :taken_except(rejected) and rejected.has(item.notice.household) {
        @model.set_aside[key] = View {
          fields: item.notice.fields,
          periods: item.notice.periods else [],
        }

        continue
      }

      @model.set_aside.swap_remove(key)
      @model.was_right.swap_remove(key)
      @model.told_from[key] = @sent_from[key]
      if item.notice.fields is some(fields) {
        @model.holdings[key] = fields
      } else {
        @model.holdings.swap_remove(key)
      }

      @model.lists.swap_remove(key)
      if item.notice.periods is some(periods) { @model.lists[key] = periods }
    }
  }

  @distributor.apply(:settled(office.name, outcome))
  @model.note_who_is_right()
}

// The worker does this after each step.
fn World.end_needless_rejections(edit self) {
  for office in Office.all {
    households = @distributor.backlogs[office.name].needless.keys()
    if not households.is_empty() {
      @distributor.apply(:ended_rejections(office.name, households))
    }

    for family in Family.all {
      key = (office, copy family.name)
      if @model.held(office, family) == @model.view(office, family) {
        @model.set_aside.swap_remove(key)
      }
    }
  }
}

pub fn World.catch_up(edit self) {
  for office in Office.all {
    @settle(office, :taken)
    for _ in Family.all {
      @dispatch(office)
      @settle(office, :taken)
    }

    expect @distributor.compose(office.name, 1, Moment.epoch()) is none
    for family in Family.all {
      expect @model.held(office, family) == @model.view(office, family)
        or @model.is_set_aside(office, family)
    }
  }
}

fn World.restart_from_snapshot(edit self) {
  var restored = Ledger.new()
  @distributor.ledger.snapshot(event => { _ = restored.apply(event) })
  expect restored == @distributor.ledger
  config = Map.of(Office.all, office => {
    periods_from = @model.periods_from.get(office).map(day => march(day))
    (copy office.name, Permit { ..permits()[@model.permit(office).name], periods_from })
  })

  @distributor = Distributor.new(restored, config, march(@model.today))
  @model.set_aside.clear()
}

// ## Checks that come from a user's rule

fn World.check_view(self, office: Office, family: Family, notice: Notice) {
  (held, view) = (@model.held(office, family), @model.view(office, family))
  (order, permit) = (model_order(@model.reports, @model.today, family), @model.permit(office))
  has_list = @model.periods_from.has(office) or not held.periods.is_empty()
  expect notice.fields == model_view(@model.reports, order, permit)
  expect notice.periods == if has_list { some(view.periods) } else { none }
  expect notice.differs_from == @model.differing_days(office, family).first().map(day => march(day))
  expect view != held and not @model.is_set_aside(office, family)
  expect (notice.kind is :history) == (view.fields == held.fields)
  expect (notice.kind is :arrival) == (held.fields is none and view.fields is not none)
  expect notice.since is none or notice.since is some(date) and date <= march(@model.today)
  expect notice.since == model_since(@model.reports, order, permit)
}

fn World.check_correction(self, office: Office, family: Family, notice: Notice) {
  // It takes a retraction, or a clock that went back.
  expect @model.was_taken_back or not notice.is_correction

  // What follows a mend that left an office's periods right is news (rule 11 in NOTES.md).
  expect not (@model.was_right.has((office, notice.household)) and notice.is_correction)

  // An office that holds a retracted report is corrected (rule 10).
  if @holds_retracted_report(office, family) { expect notice.is_correction }
}

// Whether a retracted report has misled the office. One that has been replaced or made good is let
// off, and just for those two exceptions, this relies on the method.
fn World.holds_retracted_report(self, office: Office, family: Family) -> Bool {
  last = @model.told_from.get((office, copy family.name)) else return false
  order = model_order(@model.reports, @model.today, family)
  if last.permit != @model.permit(office) { return false }

  for at in last.order {
    if order.has(at) or not @model.is_misled_by(at, last, order) { continue }

    (mended, _, _) = find_replacements(@model, family, last, last.permit)
    earlier = order.filter(
      other => other < @model.reports[at].retracted_at
        and @model.reports[other].day <= @model.reports[at].day
    )
    if mended.order.has(at) and not is_made_good(@model, office, family, earlier) { return true }
  }

  false
}

// With the option, the next delivery would be the same but for `previous`.
fn World.check_previous(self, office: Office) {
  var expected = @distributor.compose(office.name, @max_notices, Moment.epoch())
  if edit expected is some(delivery) {
    for edit item in delivery.items {
      expect item.notice.previous is none
      if item.notice.kind is :arrival | :history { continue }

      family = Family.from_name(item.notice.household) else panic("there are no others")
      (last, permit) = (@model.told_from[(office, copy family.name)], @model.permit(office))
      order = model_order(@model.reports, @model.today, family)
      item.notice.previous = model_previous(@model.reports, last, order, permit)
      if last.permit == permit {
        expect item.notice.previous == @model.held(office, family).fields
      }
    }
  }

  expect @distributor.compose(office.name, @max_notices, Moment.epoch(), with_previous: true)
    == expected
}

// ## The check that only repeats the method

fn World.compare_with_method(self, office: Office, family: Family, notice: Notice) {
  expect notice.is_correction
    == needs_correction(@model, office, family, @model.differing_days(office, family))
}
