// The loop that owns all the state.
import system
import ./changes { Batch }
import ./config { Office }
import ./distributor { Distributor }
import ./hours
import ./inbox { Inbox }
import ./journal { Journal }
import ./ledger { Event }

type Worker { inbox: Inbox, journal: Journal, distributor: Distributor }

pub fn run(data: Path, offices: [Office]) {
  (opened, ledger) = journal.open(data)
  today = hours.germany().to_local(Clock.now()).date
  var worker = Worker {
    inbox: Inbox.at(data),
    journal: opened,
    distributor: Distributor.new(ledger, config.permits(offices), today),
  }

  worker.inbox.create()
  worker.empty_inbox()
}

// Every change to the ledger goes through here, so nothing is acted on that a crash could undo.
fn Worker.record(edit self, take event: Event) {
  @journal.save(event)
  @distributor.apply(event)
}

fn Worker.empty_inbox(edit self) {
  for name in @inbox.list() {
    batch = @read_batch(name) catch Unusable { reason } {
      @inbox.refuse(name, reason)
      Log.line("refused {name}: {system.unquoted_line(reason)}")
      continue
    }

    (change_count, retraction_count) = (batch.changes.size, batch.retractions.size)
    @record(:received(batch))

    // If we crash before this, the batch is read again, and its repeats change nothing.
    @inbox.remove(name)
    Log.line("took {name}: {change_count} changes, {retraction_count} retractions")
  }
}

// The fault is the file's, and not the disk's, so trying again wouldn't help.
data Unusable { reason: Text }

fn Worker.read_batch(self, name: Str) -> Batch {
  source = @inbox.read(name) catch e {
    if e.reason is :denied | :is_folder | :not_file | :link { fail Unusable { reason: "{e}" } }
    fail e
  }

  batch = Batch.parse(source) catch e { fail Unusable { reason: "{e}" } }
  @distributor.ledger.registry.check(batch) catch e { fail Unusable { reason: "{e}" } }
  batch
}
