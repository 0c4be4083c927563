// The folder where the registry leaves its batches, and the one for those that were refused.
import io

// `last_refused` saves searching from 1 for each free folder.
pub type Inbox { data: Path, last_refused: Int = 0 }

// The fault is the file's, and not the disk's, so trying again wouldn't help.
pub data Unusable { reason: Text }

// A batch that has been moved out of the registry's reach. Under its name in the inbox, it could be
// replaced after it was read, and its successor deleted in its place.
pub type Picked { pub readonly name: Text }

pub fn Inbox.at(data: Path) -> Inbox { Inbox { data } }

pub fn Inbox.create(self) { io.make_folders(@folder()) }

// Returns the names of the next batches to pick, in order. A listing may show a batch that arrives
// meanwhile, and miss the one before it. But whatever came before a batch in one listing is there
// for the whole of the next.
pub fn Inbox.list(self) -> List<Text> {
  last = batches_in(@folder()).max() else return []
  batches_in(@folder()).filter(name => name <= last)
}

// Returns what a worker had picked when it stopped. Finish these before picking another, which may
// have the same name.
pub fn Inbox.leftovers(self) -> List<Picked> {
  if not io.exists(@picked()) { return [] }
  batches_in(@picked()).map(name => Picked { name })
}

// Returns none if someone has taken the file away since it was listed.
pub fn Inbox.pick(self, name: Str) -> Picked? {
  if not io.exists(@picked()) { io.make_folders(@picked()) }
  batch = Picked { name }
  io.rename("{@folder()}/{name}", @file(batch)) catch io.Error { reason: :missing, .. } {
    return none
  }

  batch
}

// Returns none if someone has taken the file away since it was picked.
pub fn Inbox.read(self, batch: Picked) -> List<u8>? {
  file = try io.stat_no_follow(@file(batch))
  if file.kind is not :file { fail Unusable { reason: "it isn't a regular file" } }

  io.read(@file(batch)) catch e {
    if e.reason is :missing { return none }
    if e.reason is :denied | :changed { fail Unusable { reason: "{e}" } }
    fail e
  }
}

pub fn Inbox.remove(self, batch: Picked) { io.remove(@file(batch)) }

// Moves a batch to a numbered folder of its own, so that it can't replace another of its name.
pub fn Inbox.refuse(edit self, batch: Picked, reason: Str) {
  @last_refused += 1
  while holds_batch("{@refused()}/{@last_refused}") { @last_refused += 1 }

  folder: Path = "{@refused()}/{@last_refused}"
  io.make_private_folders(folder)
  io.save("{folder}/reason.txt", "{reason}\n")
  io.rename(@file(batch), "{folder}/{batch.name}") catch io.Error { reason: :missing, .. } {}
}

pub fn Inbox.count_waiting(self) -> Int { batches_in(@folder()).size + @leftovers().size }

pub fn Inbox.count_refused(self) -> Int {
  if not io.exists(@refused()) { return 0 }
  io.list_names(@refused()).count(name => holds_batch("{@refused()}/{name}"))
}

fn Inbox.folder(self) -> Path { "{@data}/inbox" }
fn Inbox.picked(self) -> Path { "{@folder()}/.picked" }
fn Inbox.file(self, batch: Picked) -> Path { "{@picked()}/{batch.name}" }
fn Inbox.refused(self) -> Path { "{@data}/refused" }

// A file that's still being written needs another kind of name.
fn is_batch(name: Str) -> Bool { name.ends_with(".json") and not name.starts_with(".") }

fn batches_in(folder: Path) -> List<Text> { io.list_names(folder).filter(name => is_batch(name)) }

fn holds_batch(folder: Path) -> Bool {
  io.stat(folder)?.kind == :folder and not batches_in(folder).is_empty()
}
