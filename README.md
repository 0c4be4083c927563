# Address change distributor

A worker that passes dated changes in a household registry to municipal offices. Each office hears
only of its own territory, gets only its permitted fields, and is called only in its hours. A future
change waits for its date, a backlog is condensed to one notice for each household, and a retraction
cancels an unsent notice or produces a correction. An office that bills by the day can also have
each household's dated periods.

## Try it

`stet build` writes the program to tmp/main. demo/offices.py stands in for three offices, and prints
what they're told.

    timeout 60 python3 demo/offices.py 8471 &
    mkdir -p data/inbox; sleep 1
    timeout 60 tmp/main --config demo/offices.json --data data run &

    cp demo/1-households.json data/inbox/; sleep 2    # h1 arrives in Altdorf
    cp demo/2-move.json data/inbox/; sleep 2          # it departs, and arrives in Neustadt
    cp demo/3-retraction.json data/inbox/; sleep 2    # both offices get a correction
    cp demo/4-late-report.json data/inbox/; sleep 2   # the waste office has 2025 to bill again

    tmp/main --config demo/offices.json --data data status
    tmp/main --config demo/offices.json --data data view waste-altdorf

| Command | What it does |
|-|-|
| `run` | Takes batches and delivers notices until it's stopped. It's safe to kill at any time |
| `run --once` | The same, but it doesn't retry, and exits when there's nothing more to do for now |
| `status` | Prints what's held for later, how far behind each office is, and what it hasn't taken |
| `view OFFICE` | Prints what that office should hold today, as a line of JSON for each household |

`status` and `view` also work while a worker runs. The exit code is 1 if the data folder can't be
used, 2 for a wrong option or config, and 3 if `run --once` got no receipt from an office, or had a
notice rejected.

## The config

demo/offices.json shows all of it. Each office has a `name`, a `url`, a `territory` of towns or
districts, a list of `fields`, and `hours`. All dates and times are Germany's. A window whose
`until` isn't after its `from` ends on the next day, and `closed` lists whole days off. An office
may also have a date `periods_from` (see Periods), and `with_previous`, which is `true` or `false`
(see What a notice replaces). Restart the worker after an edit.

An area of a territory is a whole town if it has only `town`, and a part of it if it also has
`district`. A null or an unknown key anywhere makes the config wrong: every command then names the
key, does nothing and exits with 2.

## Batches from the registry

A batch is a file in inbox/ whose name ends in .json and doesn't begin with a dot. Write it under
another name, and then rename it. It has `changes`, `retractions` (the ids of changes that were
wrong), or both. Each change has an `id`, a `household`, a `date` and a `type`:

| `type` | Also has | Effect |
|-|-|-|
| `register` | `address`, and any `details` | Sets the whole household |
| `move` | `address` | Replaces the whole address |
| `update` | `details` | Sets those details, and removes those that are null |
| `deregister` | | Removes the household |

An address has the fields `town`, `postcode`, `street` and perhaps `district`. Details are any other
fields, and their values are text. A batch with a mistake goes whole to a folder in refused/, beside
a reason.txt.

A retraction may come before its change. It's kept, and the change is retracted as it arrives. Until
then `status` prints `retraction waits for "m1"`.

## What an office has to do

It gets `POST URL/deliveries`, with up to 500 notices:

    {"office": "waste-altdorf", "number": 7,
     "stamp": "0b0e7c1e-5f0a-4c4b-9d57-3c1f6a2e8b90", "notices": [
      {"household": "h1", "kind": "arrival", "correction": false, "since": "2026-01-01",
       "fields": {"street": "Lindenweg 3", "members": "4"}}]}

`kind` is `arrival`, `change` or `departure`. `fields` replaces all that the office holds about the
household, and a departure has none. `since` is the date from which that has been so: the last day
whose view, after all its changes, differs from the day before's. It's left out if there's none, as
when the household never lived there. `correction` says that what it was told before was wrong.
An office with `with_previous` or `periods_from` gets more, as the next two sections say.

**The office takes only the first body that it gets with each number, even an empty one.** Once that
is stored, it answers every call with that number by a 2xx and a receipt that counts the notices in
that first body: `{"number": 7, "notices": 1}`.

The receipt should also return that first body's `stamp`, which is random text that no other
delivery has. If the stamp isn't the one that the worker sent, it counts as no receipt.

A call has 30 s in all. Over https, the handshake can have at most 25 s of those, which is the limit
of Stet's HTTP client.

If no receipt comes, the worker recalls the delivery: it sends the same number and stamp with no
notices until one does. That shows whether the office took the delivery, and shuts out a copy that
turns up late. If it didn't, the worker writes a new delivery from the registry as it is by then.

**An office that can't store a notice** stores the rest, and names that household in every receipt
for the number, a recall's too: `{"number": 7, "notices": 21, "rejected": ["h7"]}`. `notices` still
counts it. A list that names a household outside the first body is no receipt.

A rejected notice counts as never sent. Its household stays behind and delays no other. It's offered
afresh when the office's view of it changes, or the worker restarts. After the office's line,
`status` prints `waste-altdorf rejected "h7"` until the office takes a notice of it or needs none.

An office that refuses a delivery without naming anyone, as by a 422, has given no receipt. The
worker goes on recalling and offering the same households, so one bad notice can still hold up the
others.

## What a notice replaces

With `"with_previous": true` in its config, an office also gets `previous` in each `change` and
`departure`. It has the fields that the notice replaces, changed or not, as the office last took
them, and never periods:

    {"household": "h1", "kind": "change", "correction": false, "since": "2026-09-01",
     "fields": {"street": "Lindenweg 3", "members": "2"},
     "previous": {"street": "Am Bach 2", "members": "2"}}

So a correction shows what the office was wrongly told, and a notice that it rejected or never took
doesn't count. The option works at once for households that the office already holds. Switching it
on or off sends nothing.

**After a permit is narrowed,** `previous` doesn't repeat what the office may no longer see. It
leaves out fields that have been struck off, and is `{}` for a place that the office has lost.
NOTES.md has the whole rule.

## Periods

With `"periods_from": "2026-01-01"` in its config, an office gets each household's periods from that
date through today. Every notice has the whole list, perhaps empty, which replaces the one it holds:

    {"household": "h1", "kind": "history", "correction": true, "since": "2026-09-01",
     "fields": {"street": "Lindenweg 3"},
     "periods": [{"from": "2026-01-01", "through": "2026-08-31", "fields": {"street": "Am Bach 2"}},
                 {"from": "2026-09-01", "fields": {"street": "Lindenweg 3"}}],
     "differs_from": "2026-08-01"}

A period is a longest run of days in the territory with the same permitted fields, and includes both
ends. A day counts by the state after all its changes, and today's permit applies to every day. A
period that began earlier is cut to `periods_from`, and one that includes today has no `through`.
While `periods_from` is in the future, every list is empty.

- A notice is due whenever the fields or the periods differ from what the office holds. If only the
  periods do, its `kind` is `history`, and it has `fields` if the household lives there today.
- `differs_from` is where to start billing again: the first day from `periods_from` through today on
  which the new list and the held one differ. It's left out if there's none.
- `correction` is true if a retraction took back what the held list shows for such a day, even an
  absence. So a late report is ordinary news, while a corrected date or a retracted stay is a
  correction. NOTES.md has the whole rule.
- A retraction takes nothing back if, with any changes in its place, it leaves the office holding
  just the right fields and periods, as a mended date before `periods_from` does (see Mends).

If `periods_from` is added or edited, ordinary notices bring the office to its new view. If it's
removed, each household for which it holds periods gets one notice with `"periods": []`.

For such an office, `view` lists each household that has fields or periods. In `status`, "behind"
counts those whose periods differ too, and "holds" counts those with fields.

## Mends

The registry mends a change by retracting it and reporting another, in one batch or in two. If that
leaves an office's view of every day as it was, the office hears nothing, and each later
`correction` is as if the registry had been right from the start. So it is with a typo in a hidden
field, or in a street outside the territory. A late report after it is ordinary news, even in the
same batch, and a retracted move is still corrected.

An office that holds a retracted move gets no correction if the move proved true after all. A
stretch that was over before the `since` that it was told doesn't make it so.

**The limit:** changes are taken in the order that they arrive, so report a replacement before any
other news of its household. News that comes first, with no notice between, is still ordinary if
it's dated after the replacement and after every change that the office's last notice was based on.
Otherwise the notice may be a correction.

A batch doesn't say what replaces what, so the worker works that out, by the rules in NOTES.md. It
can pair them wrongly where several changes that an office can't see are retracted with no notice
between. That changed the flag in about one in 100,000 drawn stories. For a household with 300 or
more changes, it takes several new ones at a time, so news may also seem to have come first.

## After a restore

If the data folder is lost or put back to an older copy, the worker uses numbers that the offices
have already had. A receipt then has another stamp. The log says so, `run --once` exits with 3, and
the office's line in `status` ends with `, out of step` until a right receipt comes. Until then that
office gets only recalls.

**The limits.** This only shows once there's something to send to the office. Until then `status`
may say "0 behind" of an office that holds something else. An office that returns no stamps can
still lose notices silently, and so can one whose body with that number is from before there were
stamps. Nothing shows that an office's own data was put back.

**The cure** is to stop the worker, and put back the newest data folder, with any batches that have
come since. An office that took a delivery from the older copy meanwhile still needs steps 2 and 3.
If the newest folder is gone:
1. Have the registry send all the batches since the backup again. Repeats are ignored.
2. Have each office that was called since the backup drop all its households and receipts, even if
   it isn't shown as out of step yet.
3. Give each of them a new `name` in the config, and start the worker. They get an arrival for every
   household. `status` goes on listing the old names, as not in the config.

## What's proved, and what's tested

The proofs cover the calls that return, and don't rule out a panic.

**Proved, of the registry:**
- Adding a batch loses, alters and reorders no change, as long as no two changes share an id.
  Refusing a batch that reuses one is only tested.
- A batch retracts just the changes that it names, now or as they arrive. One that has only
  retractions passes the registry's check.
- The changes that count on a day are those whose date has come and that aren't retracted. They
  apply by date, and on the same date as they arrived. The others make no difference.
- A household is registered if a registration counts and no deregistration follows it. Each field
  has the value from the last change that set it.

**Proved, of composing a delivery:**
- A notice has just the permitted fields of a household in the territory, as they are that day in
  Germany, or else no `fields`. It's `history` just if those are what the office holds.
- Every notice differs from what the office is recorded as holding. A delivery has 1 to 500 notices,
  and at most one for a household.
- A household is set aside, and in no delivery, while the office's view of it is the one that it
  last rejected since the worker started.
- There's nothing left to send only when the office is recorded as holding its view of every other
  household.
- Once a delivery is taken, its households are up to date or set aside, and the others that were due
  still are. If some are rejected, this assumes that delivery numbers haven't gone down.
- A change and its retraction, in either order and with no delivery between, leave no notice.
- `since` is the last day whose view differs from the day before's, and is left out if there's none.
- A notice, with its dates, periods and `correction`, is the same whatever the fields off the
  office's list hold, and whichever places outside its territory the household lived in. An `update`
  of only such fields makes no difference, whatever its date, and retracted or not.

That last rule has three limits:
- It doesn't hide that a registration or a move was reported or retracted, or in which batch. That
  mending a hidden field or place in one changes no later `correction` is only tested.
- After a permit is edited, it covers the places outside both territories. That a struck-off field
  can't decide `correction` is only tested.
- It says nothing of the order of notices, or of when they're sent.

**Proved, of periods,** which are part of the view above:
- For each day from `periods_from` through today, the list gives just the office's view of the
  household on that day. Its periods are in order, none overlap, and no two could be joined.
- No period begins before `periods_from` or after today, or has a field that's off the list. One
  that includes today has no `through`.
- A notice has `periods` just if its office has `periods_from`, or still holds periods of that
  household.
- `differs_from` is the first day in that range on which the two lists differ.

**Proved, of `correction`:**
- A notice is a correction only if a change behind the office's last notice of that household no
  longer counts.
- If there's no new change, the rest of them also have to give other fields, today or on a day of
  its periods. Both today's permit and that notice's have to show the difference.
- New fields are always a correction if the permit is the same, and nothing but retractions has
  happened to the household since that notice.
- A retraction only counts as made good for an office that has periods, or had them in that notice.
  There has to be a new change, and some of the changes that count today have to give just what the
  notice showed, less any fields struck off since. That is checked on every call.

So once a household has both a retraction and a new change, even a hidden one, it's only tested that
`correction` is right.

The rules for `differs_from` and `correction` assume that the journal gives back the last notice,
and the changes behind it, just as they were written.

**Proved, of `previous`:**
- A notice has it just if it's a `change` or a `departure`, and its office has `with_previous`.
- Each of its values is one that the office is recorded as holding of that household, in a field
  that's on its list today.
- It has all of those values if the last notice was about a place that's still in the office's
  territory. Otherwise it only has values that the household has also had in today's territory.
- The option changes nothing else in a notice, nor whether there is one.

**Proved, of sending and settling:**
- Every call goes through one function, which has just found that office open, and has checked at
  run time that no notice has a field outside its list. It hands the call to the HTTP client once,
  marked as never to be repeated.
- No call is prepared unless the last look at the inbox found no batch.
- At a given local time, an office is open exactly in its weekly windows, outside its closures.
- A delivery is taken only on a receipt for all its notices, and recalled only on one for none.
  The receipt has the delivery's number, and its stamp if it gives one.
- A delivery that's taken records just what was in it, less the households that its receipt rejects,
  which all have to be in it. One that's unanswered or recalled records no notice.
- The worker saves to its journal before it hands out notices to be sent, and saves a batch before
  it deletes it from the inbox.

**Only tested:**
- That the record of what an office holds matches the real office, so that no notice is lost or
  taken twice. The whole program is run against lost and late replies, kills, power cuts and a
  failing disk.
- That no two deliveries have the same stamp, so that a restore is noticed.
- That a restart offers rejected households afresh, that a rejection ends when no notice is needed,
  and the exit codes.
- That no batch is missed, overtaken or deleted unread while the registry writes to the inbox.
- That a call and its answer pass between the worker and the courier for the right office, and that
  the courier reads the clock in Germany's time.
- That a retracted change coming true after all is judged as NOTES.md says. The code is proved to
  follow a formula for it, which is compared with a plain model.
- Just when a notice with periods is a correction. That's compared with a plain model, which looks
  at every day.
- That a mend which an office can't see changes none of its later notices, and that an office which
  holds a retracted move gets a correction. Both are checked on drawn stories.
- That each retraction which is made good is found, so that the news after it is ordinary.
- Just when `previous` is empty for a place that the office has lost.
- The 30 s for an answer, a slow handshake, the waits between tries, and that the log shows no
  field's value.
- Which batches are refused. Reading the config, the batches and the receipts, the JSON that's sent,
  the journal's contents and snapshots, and what `status` and `view` print.

A data folder from an earlier release opens as it is, but that release can't open it again
afterward.

The worker keeps everything in memory. With 500,000 households, a million changes and 30 offices, it
took about 1.5 GB and 6 s to start, and half a minute for the first 1.5 million notices. With
periods for ten of the offices, it took about 1.7 GB and 8 s.

With a household's 200,000 changes all reported again, a run for two offices took 6 s. But looking
for what made a retraction good may replay the history once for each new change that's dated before
`periods_from`, and 20,000 such replays take about 25 s.
