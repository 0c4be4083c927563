// Compares the distributor with a plain model of the spec, which uses none of its rules.
import format
import ./changes { Address, Batch, Change, Effect, Household, Move, Update }
import ./permit { Area }
import ./samples { march, permit_for, register }

type Family = h1 | h2
type Place = au_north | au_south | berg | abroad
type Detail = members | religion
type Value = one | two
type Office = waste | school | tax
type Day = Int where 1 <= it <= 4

type Report = register(Place) | move(Place) | update(Detail, Value?) | deregister

type Step =
  | report(Family, Day, Report)
  | retract(steps_back: u8)
  | set_date(Day)
  | dispatch(Office)
  | settle(Office, is_taken: Bool)
  | catch_up
  | restart

table address_of(place: Place) -> Address {
  :au_north => Address { town: "Au", district: "Nord", postcode: "1", street: "au_north" }
  :au_south => Address { town: "Au", district: "Süd", postcode: "1", street: "au_south" }
  :berg     => Address { town: "Berg", postcode: "2", street: "berg" }
  :abroad   => Address { town: "Wien", postcode: "3", street: "abroad" }
}

fn permits() -> Map<Text, Permit> {
  var all = Map<Text, Permit>()
  all["waste"] = Permit { territory: [Area { town: "Au" }], fields: ["street", "members"] }
  all["school"] = Permit { territory: [Area { town: "Au", district: "Nord" }], fields: ["members"] }
  all["tax"] = Permit {
    territory: [Area { town: "Au" }, Area { town: "Berg" }],
    fields: ["religion"],
  }

  all
}

fn effect_of(report: Report) -> Effect {
  match report {
    :register(place) => :register(Household { address: address_of(place) })
    :move(place) => :move(Move { address: address_of(place) })
    :update(detail, value) => {
      var update = Update { details: Map() }
      update.details[detail.name] = if value is some(given) { given.name } else { none }
      :update(update)
    }
    :deregister => :deregister
  }
}

data Reported { family: Family, day: Day, report: Report, is_retracted: Bool = false }

fn model_view(reports: [Reported], today: Day, office: Office, family: Family) -> Fields? {
  var home: Place? = none, members: Value? = none, religion: Value? = none
  for day in 1..=today {
    for each_report in reports {
      if each_report.family != family or each_report.day != day or each_report.is_retracted {
        continue
      }

      match each_report.report {
        :register(place) => (home, members, religion) = (place, none, none)
        :move(place) => if home is not none { home = place }
        :update(:members, value) => members = value
        :update(:religion, value) => religion = value
        :deregister => home = none
      }
    }
  }

  place = try home
  var seen = Map<Text, Text>()
  match (office, place) {
    (:waste, :au_north | :au_south) | (:school, :au_north) => {
      if office is :waste { seen["street"] = place.name }
      if members is some(value) { seen["members"] = value.name }
    }
    (:tax, :au_north | :au_south | :berg) => if religion is some(value) {
      seen["religion"] = value.name
    }
    else => return none
  }

  seen
}

// `holdings` is what the offices have, by the office and the household.
type World {
  distributor: Distributor,
  today: Day = 2,
  reports: List<Reported> = [],
  holdings: Map<(Office, Text), Fields> = Map(),
  was_taken_back: Bool = false,
}

fn World.receive(edit self, take batch: Batch) {
  @distributor.ledger.registry.check(batch)
  @distributor.apply(:received(batch))
}

fn World.report(edit self, family: Family, day: Day, report: Report) {
  effect = format.Flat(effect_of(report))
  change = Change { id: "c{@reports.size}", household: family.name, date: march(day), effect }
  @receive(Batch { changes: [change] })
  @reports.push(Reported { family, day, report })
}

fn World.dispatch(edit self, office: Office) {
  if @distributor.outstanding(office.name) is not none { return }
  delivery = @distributor.compose(office.name, 1, Moment.epoch()) else return
  for item in delivery.items {
    family = Family.from_name(item.notice.household) else panic("there are no others")
    held = @holdings.get((office, item.notice.household))
    expect item.notice.fields == model_view(@reports, @today, office, family)
    expect item.notice.fields != held
    expect (item.notice.kind is :arrival) == (held is none)
    expect @was_taken_back or not item.notice.is_correction
    expect item.notice.since is none or item.notice.since is some(date) and date <= march(@today)
  }

  @distributor.apply(:dispatched(office.name, delivery))
}

fn World.settle(edit self, office: Office, is_taken: Bool) {
  delivery = @distributor.outstanding(office.name) else return
  if is_taken {
    for item in delivery.items {
      key = (office, item.notice.household)
      if item.notice.fields is some(fields) {
        @holdings[key] = fields
      } else {
        @holdings.swap_remove(key)
      }
    }
  }

  @distributor.apply(:settled(office.name, if is_taken { :taken } else { :recalled }))
}

fn World.catch_up(edit self) {
  for office in Office.all {
    @settle(office, true)
    for _ in Family.all {
      @dispatch(office)
      @settle(office, true)
    }

    expect @distributor.compose(office.name, 1, Moment.epoch()) is none
    for family in Family.all {
      expect @holdings.get((office, copy family.name))
        == model_view(@reports, @today, office, family)
    }
  }
}

fn World.restart_from_snapshot(edit self) {
  var restored = Ledger.new()
  @distributor.ledger.snapshot(event => { _ = restored.apply(event) })
  expect restored == @distributor.ledger
  @distributor = Distributor.new(restored, permits(), march(@today))
}

fn World.step(edit self, step: Step) {
  match step {
    :report(family, day, report) => @report(family, day, report)
    :retract(steps_back) => {
      at = @reports.size - 1 - steps_back % @reports.size
      @receive(Batch { retractions: ["c{at}"] })
      @reports[at].is_retracted = true
      @was_taken_back = true
    }
    :set_date(day) => {
      if day < @today { @was_taken_back = true }
      @today = day
      @distributor.set_date(march(day))
    }
    :dispatch(office) => @dispatch(office)
    :settle(office, is_taken) => @settle(office, is_taken)
    :catch_up => @catch_up()
    :restart => @restart_from_snapshot()
  }
}

test "whatever happens, offices hear only news, and end up with their views" (steps: List<Step>) {
  var world = World { distributor: Distributor.new(Ledger.new(), permits(), march(2)) }
  world.report(:h1, 1, :register(:au_north))
  world.report(:h2, 1, :register(:berg))
  for step in steps { world.step(step) }
  world.catch_up()
}

test "a restart with another permit tells the office what it gains and loses" {
  var offices = Map<Text, Permit>()
  offices["waste"] = permit_for(["Au"])
  var before = Distributor.new(Ledger.new(), offices, march(1))
  before.apply(:received(Batch { changes: [register("c1", 1, "Au")] }))
  before.apply(:dispatched("waste", before.compose("waste", 9, Moment.epoch()) else panic("news")))
  before.apply(:settled("waste", :taken))

  offices["waste"].fields = ["town"]
  after = Distributor.new(before.ledger, offices, march(1))
  notice = (after.compose("waste", 9, Moment.epoch()) else panic("news")).items[0].notice
  expect notice.kind is :change and not notice.is_correction
  expect notice.fields == Map.of_pairs([("town", "Au")])
}
