import system { FakeDisk }

with Fs, Disk, FileInfo, FileControl = FakeDisk.new()

// A large folder is listed in pieces. A file that arrives meanwhile may be missed, though a later
// one is seen.
test "a batch doesn't overtake one that arrived while the inbox was being listed" {
  for name in ["1.json", "2.json", "3.json"] { Fs.files["data/inbox/{name}"] = [] }
  Fs.list.answer_next(:ok(["1.json", "3.json"]))
  expect Inbox.at("data").list() == ["1.json", "2.json", "3.json"]
}

// A batch arrives during one of the first listings, or with 0, before them all. That listing may
// show it or not, and every later one does.
type Listing = Int where 0 <= it <= 3
data Arrival { during: Listing, is_shown: Bool }
type Arrivals = List<Arrival> where it.size <= 9

test "batches that arrive in order are listed with no gap, whenever they come" (drawn: Arrivals) {
  arrivals = drawn.sorted_by(arrival => arrival.during)
  names = List.filled_by(arrivals.size, at => "{at}.json")
  Inbox.at("data").create()
  for name in names { Fs.files["data/inbox/{name}"] = [] }
  for listing in 1..=3 {
    var shown = List<Text>()
    for at, arrival in arrivals {
      if arrival.during < listing or (arrival.during == listing and arrival.is_shown) {
        shown.push(names[at])
      }
    }

    Fs.list.answer_next(:ok(shown))
  }

  for _ in 1..=3 {
    listed = Inbox.at("data").list()
    expect listed == names.first_items(listed.size)
    expect listed.size >= arrivals.count(arrival => arrival.during == 0)
  }
}
