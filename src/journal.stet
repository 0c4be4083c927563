// Keeps the ledger on disk, as a log of its events.
import backoff
import bytes
import error
import io
import server/wal
import ./ledger { Event, Ledger }

const log_name = "events"

pub type Journal { log: wal.BlockingLog }

// Only one process at a time can have the journal open.
pub fn open(data: Path) -> (Journal, Ledger) {
  io.make_private_folders(folder(data))
  var ledger = Ledger.new()
  log = wal.open_blocking(folder(data), log_name, record => replay(edit ledger, record))

  // Otherwise we might act on events that a power failure could still undo.
  if not log.is_ok() {
    fail error.other("the disk has no room to recover the journal")
  }

  (Journal { log }, ledger)
}

// Reads the ledger without changing anything, even while a worker is running.
pub fn read(data: Path) -> Ledger {
  // It's busy if the worker compacts the log meanwhile.
  backoff.retry(should_retry: e => e.cause is :busy, attempt: () => {
    var ledger = Ledger.new()
    wal.read(folder(data), log_name, record => replay(edit ledger, record))
    ledger
  })
}

// Returns once the event is safe from a power failure.
pub fn Journal.save(edit self, event: Event) { @log.append(bytes.encode(event)) }

// Replaces the log with a snapshot once it has doubled. The ledger has to have every saved event.
pub fn Journal.compact_if_due(edit self, ledger: Ledger) {
  @log.checkpoint_if_due(put => ledger.snapshot(event => put(bytes.encode(event))))
}

fn folder(data: Path) -> Path { "{data}/journal" }

fn replay(edit ledger: Ledger, record: [u8]) -> Bool {
  _ = ledger.apply(bytes.try_decode<Event>(record) else return false)
  true
}
