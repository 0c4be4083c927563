import system { FakeDisk }

with Fs, Disk, FileInfo, FileControl = FakeDisk.new()

// A large folder is listed in pieces. A file that arrives meanwhile may be missed, though a later
// one is seen.
test "a batch doesn't overtake one that arrived while the inbox was being listed" {
  for name in ["1.json", "2.json", "3.json"] { Fs.files["data/inbox/{name}"] = [] }
  Fs.list.answer_next(:ok(["1.json", "3.json"]))
  expect Inbox.at("data").list() == ["1.json", "2.json", "3.json"]
}
