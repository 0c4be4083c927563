// The folder where the registry leaves its batches, and the one for those that were refused.
import io

// `last_refused` saves searching from 1 for each free folder.
pub type Inbox { data: Path, last_refused: Int = 0 }

// The fault is the file's, and not the disk's, so trying again wouldn't help.
pub data Unusable { reason: Text }

pub fn Inbox.at(data: Path) -> Inbox { Inbox { data } }

pub fn Inbox.create(self) { io.make_folders(@folder()) }

// Returns the batches' names in order. A file that's still being written needs another kind of
// name.
pub fn Inbox.list(self) -> List<Text> { io.list_names(@folder()).filter(name => is_batch(name)) }

// Returns none if someone has taken the file away since it was listed.
pub fn Inbox.read(self, name: Str) -> List<u8>? {
  file = try io.stat_no_follow(@file(name))
  if file.kind is not :file { fail Unusable { reason: "it isn't a regular file" } }

  io.read(@file(name)) catch e {
    if e.reason is :missing { return none }
    if e.reason is :denied | :changed { fail Unusable { reason: "{e}" } }
    fail e
  }
}

pub fn Inbox.remove(self, name: Str) { io.remove(@file(name)) }

// Moves a batch to a numbered folder of its own, so that it can't replace another of its name.
pub fn Inbox.refuse(edit self, name: Str, reason: Str) {
  @last_refused += 1
  while holds_batch("{@refused()}/{@last_refused}") { @last_refused += 1 }

  folder: Path = "{@refused()}/{@last_refused}"
  io.make_private_folders(folder)
  io.save("{folder}/reason.txt", "{reason}\n")
  io.rename(@file(name), "{folder}/{name}") catch io.Error { reason: :missing, .. } {}
}

pub fn Inbox.count_refused(self) -> Int {
  if not io.exists(@refused()) { return 0 }
  io.list_names(@refused()).count(name => holds_batch("{@refused()}/{name}"))
}

fn Inbox.folder(self) -> Path { "{@data}/inbox" }
fn Inbox.file(self, name: Str) -> Path { "{@folder()}/{name}" }
fn Inbox.refused(self) -> Path { "{@data}/refused" }

fn is_batch(name: Str) -> Bool { name.ends_with(".json") and not name.starts_with(".") }

fn holds_batch(folder: Path) -> Bool {
  io.stat(folder)?.kind == :folder and io.list_names(folder).any(name => is_batch(name))
}
