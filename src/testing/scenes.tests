// Sets up the real program on a simulated machine, where it's Monday 1 March 2027, 10:00 in
// Germany.
import json { Json }
import server/scenarios {
  CommandResult, FakeResponse, HostProcess, PeerRequest, Peers, checkpoint, day, move_clock,
  run_command, start_command, write_file,
}
import ../changes { Batch, Change, Name }
import ../main
import ./configs { OfficeConfig, au_office, config_of, usual_offices }

with scenarios, Peers = FakeOffices {}

pub const options = "--config offices.json --data data"

// The program only runs when the scene gives a command.
pub fn with_offices(offices: [OfficeConfig], scene: fn()) {
  scenarios.run(main.main, autostart: false, files: [("offices.json", config_of(offices))], scene)
}

pub fn with_tool(scene: fn()) { with_offices(usual_offices(), scene) }

pub fn configure(offices: [OfficeConfig]) { write_file("offices.json", config_of(offices)) }

// Configures the usual offices, with this in place of the one of its name.
pub fn edit_office(edited: OfficeConfig) {
  configure(usual_offices().map(office => if office.name == edited.name { edited } else { office }))
}

pub fn command(arguments: Str) -> CommandResult { run_command("{options} {arguments}") }

pub fn run_once() -> Int { command("run --once").exit_code }

// Runs once, which has to go well.
pub fn catch_up() {
  expect command("run --once") is CommandResult { exit_code: 0, stdout: "", .. }
}

pub fn start_worker() -> HostProcess { start_command("{options} run") }

// An indented line continues the one above.
pub fn prints(arguments: Str, lines: [Str]) {
  expect command(arguments) == CommandResult { stdout: "{lines.join("\n").replace("\n  ", "")}\n" }
}

// What `status` says of an office.
pub fn status_of(office: Str) -> List<Text> {
  command("status").stdout.lines().filter(line => line.starts_with(office)).map(line => copy line)
}

pub fn report(name: Str, changes: [Change], retractions: List<Name> = []) {
  write_file("data/inbox/{name}.json", json.encode(Batch { changes, retractions }))
}

pub fn retract(name: Str, id: Str) { report(name, [], retractions: [id]) }

// ## With periods for Au's office

pub fn set_periods_from(date: Str) {
  edit_office(OfficeConfig { ..au_office(), periods_from: date })
}

// It's 20 March, and the periods begin on the 2nd.
pub fn with_billing(scene: fn()) {
  with_tool(() => {
    set_periods_from("2027-03-02")
    move_clock(day * 19)
    scene()
  })
}

// Catches up, and returns the JSON of the notices that Au's office is sent.
pub fn next_notices() -> List<Text> {
  since = checkpoint()
  expect run_once() == 0
  var notices = List<Text>()
  for call in since.outgoing_calls("POST").filter(call => call.peer == "au") {
    body = json.parse(call.body)
    for notice in body.at("notices").items() { notices.push("{notice.json()}") }
  }

  notices
}

// The periods that it holds of h1, by their days in March and their streets.
pub fn held_periods() -> List<Text> {
  Peers.au.lists["h1"].map(period => {
    through = if period.through is some(date) { date[8..] } else { "" }
    "{period.from[8..]}-{through} {period.fields["street"]}"
  })
}

// ## The offices

pub data Period { from: Text, through: Text?, fields: Map<Text, Text> }

data Notice {
  household: Text,
  kind: Text,
  correction: Bool,
  fields: Map<Text, Text>?,
  previous: Map<Text, Text>?,
  periods: List<Period>?,
}

data Body is Json { office: Text, number: Int, stamp: Text?, notices: List<Notice> }
data Receipt is Json { number: Int, notices: Int, stamp: Text?, rejected: List<Text>? }

// `counts` has the number of notices in each delivery, and `heard` a few words for each notice that
// was stored. `replaced` has the `previous` of those that had one. The office rejects a notice that
// would have it hold a value that's in `unstorable`.
pub data FakeOffice {
  permitted: List<Text> = ["street", "name"],
  counts: List<Int> = [],
  stamps: List<Text?> = [],
  rejected: List<List<Text>> = [],
  holdings: Map<Text, Map<Text, Text>> = Map(),
  lists: Map<Text, List<Period>> = Map(),
  heard: List<Text> = [],
  replaced: List<Map<Text, Text>> = [],
  unstorable: List<Text> = [],
  returns_stamps: Bool = true,
  chokes_on_notices: Bool = false,
}

// The offices, which fail the test if they get anything that they shouldn't.
pub shared type FakeOffices {
  pub au: FakeOffice = FakeOffice {},
  pub berg: FakeOffice = FakeOffice {},
  pub tax: FakeOffice = FakeOffice { permitted: ["town", "religion"], returns_stamps: false },
}

pub FakeOffices is Peers {
  fn respond(edit self, request: PeerRequest) -> FakeResponse {
    body = json.decode<Body>(request.body) catch e { panic("{e}") }
    expect request.route == ["POST", "deliveries"] and body.office == request.peer
    match request.peer {
      "au" => @au.receive(body)
      "berg" => @berg.receive(body)
      else => @tax.receive(body)
    }
  }
}

fn FakeOffice.receive(edit self, body: Body) -> FakeResponse {
  expect 1 <= body.number <= @counts.size + 1
  for notice in body.notices {
    for fields in notice.shown() { expect fields.all((name, _) => @permitted.has(name)) }
  }

  if @chokes_on_notices and not body.notices.is_empty() { return FakeResponse { status: 422 } }
  if body.number > @counts.size {
    @counts.push(body.notices.size)
    @stamps.push(body.stamp)
    var rejected = List<Text>()
    for notice in body.notices {
      if @can_store(notice) { @apply(notice) } else { rejected.push(notice.household) }
    }

    @rejected.push(rejected)
  }

  at = body.number - 1
  stamp = if @returns_stamps { @stamps[at] } else { none }
  rejected = if @rejected[at].is_empty() { none } else { some(copy @rejected[at]) }
  receipt = Receipt { number: body.number, notices: @counts[at], stamp, rejected }
  FakeResponse { body: json.encode(receipt) }
}

fn Notice.shown(self) -> List<Map<Text, Text>> {
  var shown = (@periods else []).map(period => period.fields)
  if @fields is some(fields) { shown.push(fields) }
  shown
}

fn FakeOffice.can_store(self, notice: Notice) -> Bool {
  not notice.shown().any(fields => fields.any((_, value) => @unstorable.has(value)))
}

fn FakeOffice.apply(edit self, notice: Notice) {
  if notice.kind == "history" {
    expect notice.fields == @holdings.get(notice.household)
    expect notice.periods is some(periods) and periods != (@lists.get(notice.household) else [])
  } else {
    expect notice.fields != @holdings.get(notice.household)
    expect (notice.kind == "arrival") == not @holdings.has(notice.household)
  }

  if notice.previous is some(previous) {
    expect previous.all((name, value) => @holdings[notice.household].get(name) == value)
    @replaced.push(previous)
  }

  if notice.periods is some(periods) { @lists[notice.household] = periods }
  @heard.push(if notice.correction { "correcting {notice.kind}" } else { notice.kind })
  if notice.fields is some(fields) {
    @holdings[notice.household] = fields
  } else {
    @holdings.swap_remove(notice.household)
  }
}
