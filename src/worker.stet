// One loop owns all the state, and takes in batches, follows the date and starts calls. Couriers
// make the calls beside it, so a slow office holds up neither the inbox nor another office.
import backoff
import queue
import system
import tasks
import uuid
import zone { Zone }
import ./changes { Batch }
import ./config { Office }
import ./courier { Errand }
import ./desk { Delivery, Outcome }
import ./distributor { Distributor }
import ./hours
import ./inbox { Inbox, Picked, Unusable }
import ./journal { Journal }
import ./ledger { Event }

// How often the loop looks at the inbox and the clock.
const tick = 1s

const max_notices_per_delivery = 500
const first_retry_delay = 1s
const longest_retry_delay = 5m

// With `once`, the worker doesn't retry, and ends when there's nothing more to do for now.
pub type Mode = keep_running | once

// How the calls to one office are going. A recall doesn't reset `failures`, or an office that
// answers recalls but chokes on notices would be called without a pause.
data Line {
  office: Office,
  is_busy: Bool = false,
  failures: Int = 0,
  has_rejected: Bool = false,
  next_try: MonotonicTime = MonotonicTime.distant_past(),
}

// `line` is an index into the worker's lines.
data Call { line: Size, number: Int, stamp: Text?, errand: Errand }
data Answer { line: Size, reply: Reply }

type Reply = receipt(Outcome) | no_receipt | out_of_step

spec fn Call.is_for(self, delivery: Delivery) -> Bool {
  @number == delivery.number and @stamp == delivery.stamp and match @errand {
    :deliver(notices) => identical(notices, delivery.items.map(item => item.notice))
    :recall(households) => households == delivery.items.map(item => item.notice.household)
  }
}

type Worker {
  mode: Mode,
  germany: Zone,
  inbox: Inbox,
  journal: Journal,
  distributor: Distributor,
  lines: List<Line>,
}

// Returns whether every office that was called has answered with a receipt, and rejected nothing.
pub fn run(data: Path, offices: [Office], mode: Mode) -> Bool {
  var worker = Worker.start(data, offices, mode)

  // An office has one call at a time, so the queues never fill and no call waits for a courier.
  room = max(offices.size, 1)
  queue.Queue<Call>.new(room).with_handle(calls => {
    queue.Queue<Answer>.new(room).with_handle(answers => {
      tasks.cancel_when(
        () => worker.work(calls, answers),
        () => tasks.each_index(room, _ => {
          while queue.pop(calls) is :ok(call) {
            if not queue.put(answers, make_call(offices[call.line], call)) { break }
          }
        }),
      )
    })
  })

  worker.lines.all(line => line.failures == 0 and not line.has_rejected)
}

fn make_call(office: Office, call: Call) -> Answer {
  outcome = courier.run(office, call.number, call.stamp, call.errand) catch e {
    Log.line(
      "{system.unquoted_line(office.name)}: no receipt for delivery {call.number}: {e.reason}"
    )
    return Answer {
      line: call.line,
      reply: if e.is_out_of_step { :out_of_step } else { :no_receipt },
    }
  }

  Answer { line: call.line, reply: :receipt(outcome) }
}

fn Worker.start(data: Path, offices: [Office], mode: Mode) -> Worker {
  (opened, ledger) = journal.open(data)
  inbox = Inbox.at(data)
  inbox.create()

  germany = hours.germany()
  today = germany.to_local(Clock.now()).date
  distributor = Distributor.new(ledger, config.permits(offices), today)
  lines = offices.map(office => Line { office })
  Worker { mode, germany, inbox, journal: opened, distributor, lines }
}

fn Worker.work(
  edit self,
  calls: fn(take queue.Request<Call>) -> queue.Response<Call>,
  answers: fn(take queue.Request<Answer>) -> queue.Response<Answer>,
) {
  // Any batch may retract a change, so no call is prepared while one is waiting.
  claim before Worker.next_call(_, _) { last Inbox.list(_) returned names and names.is_empty() }

  while not tasks.is_canceled() {
    @journal.compact_if_due(@distributor.ledger)
    @distributor.set_date(@germany.to_local(Clock.now()).date)
    @end_needless_rejections()
    @empty_inbox()
    for line in 0..@lines.size {
      call = @next_call(line) else continue
      @lines[line].is_busy = true
      if not queue.put(calls, call) { return }
    }

    if @mode is :once and not @lines.any(line => line.is_busy) { return }
    _ = tasks.limit_waits(tick, () => queue.wait_for_item(answers))
    for answer in queue.drain(answers) { @note(answer) }
  }
}

// Every change to the ledger goes through here, so nothing is acted on that a crash could undo.
fn Worker.record(edit self, take event: Event) {
  claim before Distributor.apply(_, applied) {
    last Journal.save(_, saved) returned _ and identical(saved, applied)
  }

  @journal.save(event)
  @distributor.apply(event)
}

// The ledger knows neither the permits nor the date, so it has to be told. Otherwise a rejection
// would come back when its household next needed a notice.
fn Worker.end_needless_rejections(edit self) {
  for line in 0..@lines.size {
    office = @lines[line].office.name
    households = @distributor.backlogs[office].needless.keys()
    if not households.is_empty() { @record(:ended_rejections(office, households)) }
  }
}

// ## Calls

fn Worker.next_call(edit self, line: Size) -> Call? {
  // Notices only leave once their delivery is in the journal.
  claim if succeeds and result is some(made) and made.errand is :deliver(_) {
    Journal.save returned _
  }

  // A call is for the delivery that the ledger has as outstanding, so its receipt settles just
  // that.
  claim if succeeds and result is some(made) {
    made.line == line
      and @distributor.outstanding(@lines[line].office.name) is some(delivery)
      and made.is_for(delivery)
  }

  // Every new delivery has a stamp.
  claim if succeeds and result is some(made) and made.errand is :deliver(_) {
    made.stamp is not none
  }

  // Notices are written for the date that it is in Germany.
  claim before Distributor.compose(distributor, _, _, _, _) {
    last Clock.now() returned time and distributor.today == (old @germany).to_local(time).date
  }

  // They have `previous` by that office's own setting.
  claim before Distributor.compose(_, name, _, _, asks) {
    name == (old @lines)[line].office.name and asks == (old @lines)[line].office.with_previous
  }

  // The number is the one that offices are promised, so that a slip in the constant is caught.
  claim if succeeds and result is some(made) and made.errand is :deliver(notices) {
    1 <= notices.size <= 500
  }

  now = Clock.now()
  local = @germany.to_local(now)
  if @lines[line].is_busy or Clock.monotonic() < @lines[line].next_try { return none }
  if not @lines[line].office.hours.is_open(local) { return none }

  // Its notices may be out of date by now, or no longer permitted, so they aren't sent again.
  office = @lines[line].office.name
  if @distributor.outstanding(office) is some(delivery) {
    errand: Errand = :recall(delivery.items.map(item => item.notice.household))
    return Call { line, number: delivery.number, stamp: delivery.stamp, errand }
  }

  @distributor.set_date(local.date)
  with_previous = @lines[line].office.with_previous
  var delivery = @distributor.compose(office, max_notices_per_delivery, now, with_previous) else {
    @lines[line].failures = 0
    return none
  }

  // Anything that's worked out from the journal or the clock could come again in a copy.
  delivery.stamp = "{uuid.v4(Random.bytes(16))}"
  notices = delivery.items.map(item => item.notice)
  call = Call { line, number: delivery.number, stamp: delivery.stamp, errand: :deliver(notices) }
  @record(:dispatched(office, delivery))
  call
}

fn Worker.note(edit self, answer: Answer) {
  // Only a receipt settles a delivery, and as it says.
  claim if succeeds {
    (was, now, name) =
      (old @distributor.ledger, @distributor.ledger, @lines[answer.line].office.name)
    match answer.reply {
      :receipt(outcome) => now.follows(was, :settled(name, outcome))
      :out_of_step => now.follows(was, :fell_out_of_step(name))
      :no_receipt => identical(@distributor, old @distributor)
    }
  }

  office = copy @lines[answer.line].office.name
  if answer.reply is :out_of_step and not @distributor.ledger.desks[office].is_out_of_step {
    @record(:fell_out_of_step(office))
  }

  edit line = @lines[answer.line]
  line.is_busy = false
  :receipt(outcome) = answer.reply else {
    line.failures += 1
    line.next_try = match @mode {
      :once => MonotonicTime.distant_future()
      :keep_running => Clock.monotonic()
        + backoff.delay_after(line.failures, first_retry_delay, longest_retry_delay)
    }

    return
  }

  if outcome is not :recalled { line.failures = 0 }
  if outcome is :taken_except(_) { line.has_rejected = true }
  @record(:settled(office, outcome))
  number = @distributor.ledger.desks[office].last_number
  fate: LogLine = if outcome is :recalled { "recalled" } else { "taken" }
  Log.line("{system.unquoted_line(office)}: delivery {number} was {fate}")
  if outcome is :taken_except(rejected) {
    for household in rejected {
      Log.line("{system.unquoted_line(office)}: rejected {household} in delivery {number}")
    }
  }
}

// ## The inbox

// Also takes the batches that arrive meanwhile.
fn Worker.empty_inbox(edit self) {
  for file in @inbox.leftovers() { @take_in(file) }
  loop {
    names = @inbox.list()
    if names.is_empty() { return }
    for name in names {
      if @inbox.pick(name) is some(file) { @take_in(file) }
    }
  }
}

fn Worker.take_in(edit self, file: Picked) {
  // A batch only leaves the inbox once it's in the journal, unless it's refused.
  claim before Inbox.remove(_, removed) {
    last Worker.read_batch(_, read_file) returned some(batch)
      and read_file.name == removed.name
      and last Journal.save(_, saved) returned _
      and identical(saved, :received(batch))
  }

  found = @read_batch(file) catch Unusable { reason } {
    @inbox.refuse(file, reason)
    Log.line("refused {file.name}: {system.unquoted_line(reason)}")
    return
  }

  batch = found else return
  (changes, retractions) = (batch.changes.size, batch.retractions.size)
  @record(:received(batch))

  // If we crash before this, the batch is read again, and its repeats change nothing.
  @inbox.remove(file)
  Log.line("took {file.name}: changes {changes}, retractions {retractions}")
  @end_needless_rejections()
}

fn Worker.read_batch(self, file: Picked) -> Batch? {
  source = try @inbox.read(file)
  batch = Batch.parse(source) catch e { fail Unusable { reason: "{e}" } }
  @distributor.ledger.registry.check(batch) catch e { fail Unusable { reason: "{e}" } }
  batch
}
