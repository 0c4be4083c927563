# Address change distributor

A municipal data center keeps a registry of households. The waste, school and tax offices of several
towns each need a part of it, and may see no more than that. This program reads the registry's dated
changes, and tells each office what concerns it, over HTTP and only in that office's hours.

A change waits until its date. An office that was closed gets one message for each household,
however much has happened meanwhile. If the registry takes a change back, an office that hasn't
heard of it never does, and one that has gets a correction.

## Try it

You need Stet and Python 3. In the project's folder, run `stet build`, which writes the program to
tmp/main. Then paste these commands into a shell there. They set up one office, and report one
household. demo/offices.py stands in for the office, and prints what it's told.

```sh
work=$(mktemp -d)
mkdir -p "$work/data/inbox"

cat > "$work/offices.json" <<'END'
{"offices": [{
  "name": "waste", "url": "http://127.0.0.1:8471",
  "territory": [{"town": "Altdorf"}], "fields": ["street", "members"],
  "hours": {"open": [{"days": ["mon", "tue", "wed", "thu", "fri", "sat", "sun"],
                      "from": "00:00", "until": "00:00"}]}}]}
END

cat > "$work/data/inbox/001.json" <<'END'
{"changes": [{
  "id": "c1", "household": "h1", "date": "2026-01-01", "type": "register",
  "address": {"town": "Altdorf", "postcode": "90518", "street": "Lindenweg 3"},
  "details": {"members": "4", "religion": "ev"}}]}
END

python3 demo/offices.py 8471 &
office=$!
sleep 1
tmp/main --config "$work/offices.json" --data "$work/data" run --once

echo '{"retractions": ["c1"]}' > "$work/data/inbox/002.json"
tmp/main --config "$work/offices.json" --data "$work/data" run --once
kill $office
```

Between the lines of the program's log, the office prints this. It never learns the religion, and it
gets a correction when the second batch takes the registration back.

```text
waste: arrival of h1 street=Lindenweg 3, members=4
waste: correcting departure of h1
```

The first of those reached it as this JSON, though with another random `stamp`:

```json
{"office": "waste", "number": 1, "stamp": "0b0e7c1e-5f0a-4c4b-9d57-3c1f6a2e8b90", "notices": [
  {"household": "h1", "kind": "arrival", "correction": false, "since": "2026-01-01",
   "fields": {"street": "Lindenweg 3", "members": "4"}}]}
```

demo/ has a longer example with three offices and four batches, which test/demo.sh plays.

## Terms

- A **change** is one dated fact about a household, such as a move. A **retraction** takes a change
  back. A **batch** is a file of both. A **late report** is a change that arrives after its date.
- An office's **permit** says what it may know. Its **territory** is the towns or districts that it
  serves, and its **fields** are what it may see of a household there. The rest is **hidden** from
  it.
- An office's **view** of a household is what its permit shows of it.
- A **notice** tells an office its new view of one household. A **delivery** is one call's notices,
  and the office answers it with a **receipt**. The office has then **taken** those notices.
- An office is **behind** on a household until it holds its view of it.
- A **correction** is a notice which says that what the office was told was wrong. Any other notice
  is ordinary **news**.
- The **worker** is the running program. It keeps all that it has read and sent in a **journal**, in
  the data folder.

## Commands

Each command follows `tmp/main --config FILE --data FOLDER`.

| Command | What it does |
|-|-|
| `run` | Takes batches and delivers notices until it's stopped. It's safe to kill at any time |
| `run --once` | The same, but it doesn't retry, and exits when there's nothing more to do for now |
| `status` | Prints what's held for later, how far behind each office is, and what it hasn't taken |
| `view OFFICE` | Prints what that office should hold today, as a line of JSON for each household |

`status` and `view` also work while a worker runs. The exit code is 1 if the data folder can't be
used, 2 for a wrong option or config, and 3 if `run --once` got no receipt from an office, or had a
notice rejected.

## The config

demo/offices.json shows all of it. Each office has a `name`, an http or https `url`, a `territory`,
a list of `fields`, and `hours`. All dates and times are Germany's. A window of hours whose
`until` isn't after its `from` ends on the next day, and `closed` lists whole days off. An office
may also have a date `periods_from` (see Periods), and `with_previous`, which is `true` or `false`
(see What a notice replaces). Restart the worker after an edit.

An area of a territory is a whole town if it has only `town`, and a part of it if it also has
`district`. A null or an unknown key anywhere makes the config wrong: every command then names the
key, does nothing and exits with 2.

## Batches from the registry

A batch is a file in the data folder's inbox/, whose name ends in .json and doesn't begin with a
dot. While a worker runs, write it under another name, and then rename it. It has `changes`,
`retractions` (the ids of changes that were wrong), or both. Each change has an `id`, a `household`,
a `date` and a `type`:

| `type` | Also has | Effect |
|-|-|-|
| `register` | `address`, and any `details` | Sets the whole household |
| `move` | `address` | Replaces the whole address |
| `update` | `details` | Sets those details, and removes those that are null |
| `deregister` | | Removes the household |

An address has the fields `town`, `postcode`, `street` and perhaps `district`. Details are any other
fields, and their values are text. A batch with a mistake goes whole to a folder in refused/, beside
a reason.txt.

A retraction may come before its change. It's kept, and the change is retracted as it arrives. Until
then `status` prints `retraction waits for "m1"`.

## What an office has to do

It gets `POST URL/deliveries`, with up to 500 notices:

    {"office": "waste-altdorf", "number": 7,
     "stamp": "0b0e7c1e-5f0a-4c4b-9d57-3c1f6a2e8b90", "notices": [
      {"household": "h1", "kind": "arrival", "correction": false, "since": "2026-01-01",
       "fields": {"street": "Lindenweg 3", "members": "4"}}]}

`kind` is `arrival`, `change` or `departure`. `fields` replaces all that the office holds about the
household, and a departure has none. `since` is the date from which that has been so: the last day
whose view, after all its changes, differs from the day before's. It's left out if there's none, as
when the household never lived there. `correction` says that what it was told before was wrong.
An office with `with_previous` or `periods_from` gets more, as the next two sections say.

**The office takes only the first body that it gets with each number, even an empty one.** Once that
is stored, it answers every call with that number by a 2xx and a receipt that counts the notices in
that first body: `{"number": 7, "notices": 1}`.

The receipt should also return that first body's `stamp`, which is random text that no other
delivery has. If the stamp isn't the one that the worker sent, it counts as no receipt.

If no receipt comes, the worker **recalls** the delivery: it sends the same number and stamp with no
notices until one does. That shows whether the office took the delivery, and shuts out a copy that
turns up late. If it didn't, the worker writes a new delivery from the registry as it is by then.

**An office that can't store a notice** stores the rest, and names that household in every receipt
for the number, a recall's too: `{"number": 7, "notices": 21, "rejected": ["h7"]}`. `notices` still
counts it. A list that names a household outside the first body is no receipt.

A rejected notice counts as never sent. Its household stays behind, but is **set aside**, so that it
delays no other. It's offered afresh when the office's view of it changes, or the worker restarts.
After the office's line, `status` prints `waste-altdorf rejected "h7"` until the office takes a
notice of it or needs none.

## What a notice replaces

With `"with_previous": true` in its config, an office also gets `previous` in each `change` and
`departure`. It has the fields that the notice replaces, changed or not, as the office last took
them, and never periods:

    {"household": "h1", "kind": "change", "correction": false, "since": "2026-09-01",
     "fields": {"street": "Lindenweg 3", "members": "2"},
     "previous": {"street": "Am Bach 2", "members": "2"}}

So a correction shows what the office was wrongly told, and a notice that it rejected or never took
doesn't count. The option works at once for households that the office already holds. Switching it
on or off sends nothing.

**After a permit is narrowed,** `previous` doesn't repeat what the office may no longer see. It
leaves out fields that have been struck off, and is `{}` for a place that the office has lost.
NOTES.md has the whole rule.

## Periods

With `"periods_from": "2026-01-01"` in its config, an office that bills by the day also gets its
view of each day from that date through today, as a list of **periods**. Every notice has the whole
list, perhaps empty, which replaces the one it holds:

    {"household": "h1", "kind": "history", "correction": true, "since": "2026-09-01",
     "fields": {"street": "Lindenweg 3"},
     "periods": [{"from": "2026-01-01", "through": "2026-08-31", "fields": {"street": "Am Bach 2"}},
                 {"from": "2026-09-01", "fields": {"street": "Lindenweg 3"}}],
     "differs_from": "2026-08-01"}

A period is a longest run of days in the territory with the same permitted fields, and includes both
ends. A day counts by the state after all its changes, and today's permit applies to every day. A
period that began earlier is cut to `periods_from`, and one that includes today has no `through`.
While `periods_from` is in the future, every list is empty.

- A notice is due whenever the fields or the periods differ from what the office holds. If only the
  periods do, its `kind` is `history`, and it has `fields` if the household lives there today.
- `differs_from` is where to start billing again: the first day from `periods_from` through today on
  which the new list and the held one differ. It's left out if there's none.
- `correction` is true if a retraction took back what the held list shows for such a day, even an
  absence. So a late report is ordinary news, while a corrected date or a retracted stay is a
  correction. NOTES.md has the whole rule.
- A retraction is **made good** if, with any changes in its place, it leaves the office holding just
  the right fields and periods, as when a date before `periods_from` is put right. It then takes
  nothing back.

If `periods_from` is added or edited, ordinary notices bring the office to its new view. If it's
removed, each household for which it holds periods gets one notice with `"periods": []`.

For such an office, `view` lists each household that has fields or periods. In `status`, "behind"
counts those whose periods differ too, and "holds" counts those with fields.

## Mends

The registry **mends** a change by retracting it and reporting another, its **replacement**, in one
batch or in two. A batch doesn't say what replaces what, so the worker works that out, by the rules
in NOTES.md.

If a mend leaves an office's view of every day as it was, the office hears nothing, and each later
`correction` is as if the registry had been right from the start. So it is with a typo in a hidden
field, or in a street outside the territory. A late report after it is ordinary news, even in the
same batch, and a retracted move is still corrected.

An office that holds a retracted move gets no correction if the move proved true after all. A
stretch that was over before the `since` that it was told doesn't make it so.

## After a restore

If the data folder is lost or put back to an older copy, the worker uses numbers that the offices
have already had. A receipt then has another stamp. The log says so, `run --once` exits with 3, and
the office's line in `status` ends with `, out of step` until a right receipt comes. Until then that
office gets only recalls.

**The cure** is to stop the worker, and put back the newest data folder, with any batches that have
come since. An office that took a delivery from the older copy meanwhile still needs steps 2 and 3.
If the newest folder is gone:
1. Have the registry send all the batches since the backup again. Repeats are ignored.
2. Have each office that was called since the backup drop all its households and receipts, even if
   it isn't shown as out of step yet.
3. Give each of them a new `name` in the config, and start the worker. They get an arrival for every
   household. `status` goes on listing the old names, as not in the config.

## Limits

**Batches**
- Batches go in the text order of their names, so 10.json comes before 9.json. Pad the numbers.
- A refused batch's retractions don't count, and `run --once` still exits with 0.
- Towns, districts and fields match by their exact spelling. A move that's dated before the
  household's registration does nothing.

**Mends and corrections**
- A replacement applies after the other changes of its date, so a mended registration undoes an
  update of that date.
- Changes are taken in the order that they arrive, so report a replacement before any other news of
  its household. News that comes first, with no notice between, is still ordinary if it's dated
  after the replacement and after every change that the office's last notice was based on. Otherwise
  the notice may be a correction.
- The worker can pair a retraction with the wrong replacement, where several changes that an office
  can't see are retracted with no notice between. That changed `correction` in about one in 100,000
  random stories. For a household with 300 or more changes, it takes several new ones at a time, so
  news may also seem to have come first.
- An absence that was sent while the machine's clock was ahead is withdrawn with `correction` false,
  and no `differs_from`.

**Calls**
- A delivery of 500 notices can pass 100 KB, and never gets smaller.
- An office that refuses a delivery without naming anyone, as by a 422, has given no receipt. The
  worker goes on recalling and offering the same households, so one bad notice can hold up the
  others.
- An https receipt should have a length, or come in chunks.
- A call has 30 s in all. Over https, the handshake can have at most 25 s of those.

**Restores and upgrades**
- A restore only shows once there's something to send to the office. Until then `status` may say
  "0 behind" of an office that holds something else.
- After a restore, an office that returns no stamps can lose notices silently, and so can one whose
  body with that number is from before there were stamps. Nothing shows that an office's own data
  was put back.
- A data folder from an earlier release opens as it is, but that release can't open it afterward.

**Time and memory**
- Time grows with offices times households. A first load of 500,000 households to 300 offices took
  about two minutes. Over https, some calls then timed out.
- The worker keeps everything in memory. With 500,000 households, a million changes and 30 offices,
  it took about 1.5 GB and 6 s to start, and half a minute for the first 1.5 million notices. With
  periods for ten of the offices, it took about 1.7 GB and 8 s.
- With a household's 200,000 changes all reported again, a run for two offices took 6 s. But looking
  for what made a retraction good may replay the history once for each new change that's dated
  before `periods_from`, and 20,000 such replays take about 25 s.

## What's proved, and what's only tested

Stet's compiler proves the following for every input. The proofs cover the calls that return, and
don't rule out a panic. They go by the worker's record of what each office holds, and assume that
the journal gives that back as it was written.

**An office gets just its view.**
- A notice has just the permitted fields of a household in the territory, as they are that day, or
  else no fields. Changes that are retracted, or whose date hasn't come, make no difference to
  those.
- Its periods give just the office's view of each day from `periods_from` through today. `since` and
  `differs_from` are the days that are described above.
- `previous` only has values that the office holds, in fields that are on its list today. Asking for
  it changes nothing else.
- Every notice differs from what the office holds. There's nothing left to send only when it holds
  its view of every household, apart from those that it has rejected.
- A change and its retraction, in either order and with no delivery between, leave no notice.

**Hidden data doesn't show.** A notice, with its dates, periods and `correction`, is the same
whatever the hidden fields hold, and whichever places outside the territory the household lived in.
After a permit is edited, that covers the places outside both territories. It doesn't cover the
order or the timing of notices. Nor does it hide that a registration or a move was reported or
retracted, or in which batch.
That a field which has been struck off can't decide `correction` is only tested.

**A correction has a cause.**
- A notice is a correction only if a change behind the office's last notice no longer counts.
- If there's no new change, or the new ones only update hidden fields, the office also has to have
  been able to see what was taken back, both by its permit then and by today's.
- New fields are always a correction if the permit is the same, and nothing but retractions has
  happened to the household since the last notice.

**The worker saves first, and trusts only a receipt.**
- It saves a batch before it deletes it from the inbox, and a delivery before it sends it.
- Adding a batch loses, alters and reorders no change, as long as no two changes share an id. It
  retracts just the changes that it names.
- A delivery counts as taken only on a receipt with its number, its count, and its stamp if the
  receipt gives one. The notices that the receipt rejects aren't recorded as held.
- A call is only prepared if the last look at the inbox found no batch, and only made if the office
  has just been found open.

**The rest is only tested,** and these are the parts that matter most:
- The record matches the real office, so that no notice is lost or taken twice. The whole program is
  run against lost and late replies, kills, power cuts and a failing disk.
- `correction` is right in the other cases, such as a mend, a late report beside a retraction, a
  change of periods alone, or a field that's struck off. Tests check the rules on written and on
  random stories. They also compare the flag with a slow copy of the method, which can't show that
  the method is right.
- No batch is missed or overtaken while the registry writes to the inbox, and the right ones are
  refused.
- A restore is noticed, and a restart offers rejected households afresh.
- Each answer is matched to the right office, and hours go by Germany's time.
- The config, the batches and the receipts are read rightly, and the JSON, the output, the exit
  codes and the waits are as described. The log shows no field's value.

## Working on it

Run `stet prove --thorough`, and then `stet test --thorough --scripts`, which also needs `openssl`.
NOTES.md has the rules that must always hold, and the finer ones that this page leaves out.

| Where | What it has |
|-|-|
| src/worker.stet | The main loop |
| src/distributor.stet, src/notices.stet | Who is behind, and what each notice says |
| src/corrections/ | Whether a notice is a correction, with its tests. Start at decision.stet |
| src/*.tests | The other tests, each file named for its module or its subject |
| src/testing/ | What the tests share: samples, configs, fake offices, and the model with its driver |
| test/ | Scripts that run the built program |
