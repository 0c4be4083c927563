# Reviews

## 2027-01-07, of commit 0f5e8be

Two bugs, both in a notice's `correction`. No fault showed in fields, periods or `previous`.

**Tried,** all in the built program:
- Random histories with ties, late reports, retractions, mends and permit edits. Some 120,000
  notices were compared with a separate model.
- Fifty kills under load, with lost calls, lost receipts and rejections. A call that hangs and lands
  after its recall, 200 slow offices beside a quick one, and two workers on one folder.
- Odd text, dates, file names, configs, urls and receipts. Batches that are cut short, repeated or
  not regular files. A batch of 1.5 million households (7 s), and 10,000 batches (4 s).
- A journal that's cut, damaged or put back, and folders reached through links.
- A worker left running over Germany's midnight, with a held move, closures and a night window.

### Bugs

The office has the territory Altdorf and the fields `street` and `members`. Each step is a batch,
followed by `run --once`. `r1` registers h1 on 2025-01-01 at Am Bach 2, Altdorf, with `members` 2
and `name` Maier. `r2` is the same, but with `name` Meier.

**1. After a mended typo, a retracted move gives no correction.** It's so without periods, and with
`"periods_from": "2026-01-01"`.

1. `r1`. The office takes the arrival.
2. `m1` moves h1 to Am Wall 8, Neustadt, on 2026-09-01. The office takes the departure.
3. `r1` is retracted, and `r2` reported. Rightly, nothing is sent.
4. `m1` is retracted.

The arrival should have `"correction": true`, as it does without step 3, since the office holds a
departure that never happened (SPEC.md, and rules 4 and 15 in NOTES.md). It has `false`, so the
office takes it for ordinary news. A mend of a hidden field has decided the flag, against rule 8.

These also give `false` with the mend, and `true` without it:
- `m1` is a `deregister`.
- Step 4 also reports the move again, for 2026-10-01. The office with periods gets a `history`
  notice, and README.md says that a corrected date is a correction.
- After step 2, `m2` moves h1 back to Am Bach 2 on 2026-11-01. The next batch replaces `m1` with the
  same move to Am Wall 9, and the last retracts `m2`. The notice is a departure.

**2. After a mended typo, a late report is a correction to an office without periods.**

1. `r1`, and `u1`, which sets `members` to 3 on 2026-12-01. The office takes the arrival.
2. `r1` is retracted, and `r2` reported. Rightly, nothing is sent.
3. `m1` moves h1 to Lindenweg 3, Altdorf, on 2026-09-01.

The change should have `"correction": false`, as it does without step 2, and for an office with
periods. NOTES.md says that a late report is ordinary news, and `r2` made all that the office was
shown true again. It has `true`. Rule 13 keeps such an office's notices as they were, so a cure
changes that rule too.

### For the owner to decide

README.md or NOTES.md allows each of these. Each was seen, and could hurt someone.

- **A mend can undo a change of the same date.** `r1` is followed by an update to `members` 3, also
  of 2025-01-01. Replacing `r1` with `r2` puts `members` back to 2, and the office is told so.
- **A retracted move is sent** if its retraction shares a batch with another household's mistake.
  `run --once` exits with 0, and only the log and the count in `status` point to the refusal.
- **A restore can lose notices silently.** After an older data folder is put back, `status` says
  "0 behind" while the office holds something else. If its receipts have no stamps, it then misses
  the next arrival, with exit code 0. A journal that's cut short loses its end with just a line in
  the log. Nothing shows that an office has lost its own data.
- **Slips in a batch pass without a word.** A move dated before the registration does nothing, and
  one to `"Altdorf "`, with a space, is a departure from Altdorf.
- **One bad notice blocks an office** that fails on it without naming it. After four runs it held
  none of its 21 households.
- **A narrowed permit thins out `previous`.** A departure for a lost district has `"previous": {}`,
  so there's no address for the bin. Striking off a field sends a change whose `previous` equals its
  `fields`. An office that loses a place also loses its past periods there, with `differs_from`.
- **News that comes before a mend can be a false correction.** An office with periods holds a move
  of 2026-09-01. A batch has an update of 2026-03-01, and then replaces that move with the same.
- **An office without periods never hears of a corrected date,** even one that's six months off.
- **Looking for a mend can take long:** 25 s, with 20,000 changes before `periods_from` reported
  again.

## 2027-01-07, a second review, of commit 98d3a75

Three more bugs: a missed correction that needs no mend, and two lesser ones about time. No data was
lost, and no fault showed in fields, periods or `previous`. The code hasn't changed since the first
review, so its two bugs stand.

**Tried,** all in the built program:
- Random histories with a clock that jumps both ways, lost calls, lost receipts, rejections and
  permit edits. Some 52,000 notices matched a separate model, which doesn't judge `correction`.
  With snapshots forced, each was the same, `correction` included.
- Half of those histories in a data folder that passed through six earlier builds, with deliveries
  outstanding. Earlier builds refuse today's folder, and leave it usable.
- 48,000 pairs of households, with and without a mend, for an office with periods, while held
  changes fell due. No mend turned news into a correction.
- Both changes of summer time in a running worker, and its clock set ahead and back.
- https with a good, an untrusted and a misnamed certificate, and 70 offices that hang in the
  handshake beside a quick one. IPv6, and receipts that are chunked, redirected or have no length.
- A journal that can't grow, folders replaced while in use, and `status` and `view` during
  snapshots. Two dozen kinds of bad batch, none of which put a field's value in the log.

### Bugs

The office and `r1` are as in the first review.

**3. After a late report, a retracted move gives no correction to an office without periods.** Each
step is a batch, followed by `run --once`.

1. `r1`. The office takes the arrival.
2. `m1` moves h1 to Am Wall 8, Neustadt, on 2026-09-01. The office takes the departure.
3. A month away is reported late: a move to Ring 1, Burgthann, on 2025-03-01, and one back to
   Am Bach 2 on 2025-04-01. Rightly, nothing is sent.
4. `m1` is retracted.

The arrival should have `"correction": true`, since the office holds a departure of 2026-09-01 that
never happened (SPEC.md, and rule 4). An absence that ended 17 months earlier doesn't make that true
after all. It has `false`, with `"since": "2025-04-01"`. It has `true` without step 3, with step 3
before step 2, or for an office with periods.

It's also `false` if steps 3 and 4 are one batch, and if `m1` sets `members` to 3 and the late
report is of a month with 3 members.

**4. With 100 towns, the first load takes minutes, and calls to healthy offices time out.** Each
town has three offices, one of them with periods, all on https and answering at once. One batch
registers 500,000 households, spread evenly, and moves each within its town.

`run --once` should deliver all 1.5 million notices and exit with 0. With the same households in 10
towns it does, in 24 s, and in 30 towns in 49 s. With 100 it took 118 s, of which it was computing
for 115 s. It logged a timeout for 41 of the 300 offices, left 97,000 notices unsent, and exited
with 3. Another try had 37 timeouts. Over plain http all arrived, in 139 s. `status` took 36 s,
against 5 s with 10 towns. SPEC.md speaks of several towns, and sets no limit.

**5. An https office doesn't get its 30 s.** The office is busy for 12 s before it takes up each
connection, and then answers at once. Its delivery should be taken, as it is over http, since
NOTES.md gives a call 30 s to be answered. The worker gave up the handshake after 10 s, and exited
with 3. The office got nothing.

### For the owner to decide

Each was seen, and none breaks a written rule.

- **An https receipt with no length can block its office for good.** That's so if it isn't chunked,
  and the server closes without TLS's closing alert. The office has stored the delivery, but neither
  that receipt nor a recall's counts. Over http the same answer counts.
- **An office with a limit on a body's size may get nothing.** 500 arrivals with two fields and one
  period are 116 KB. With a limit of 100 KB, it answered 413 in each of four runs, and held none of
  its 600 households. A delivery never gets smaller, and the config can't set its size.
- **10.json is taken before 9.json,** if both are waiting. If each sets `members` for the same date,
  9.json wins without a word. If 10.json moves a household that 9.json registers, it's refused.
- **A slip in a district can give an office the whole town.** `"district": null` does so silently,
  though `periods_from` may not be null. A misspelled key, as in `"distrikt"`, is refused, but the
  message offers STET_UNKNOWN_KEYS=warn. With that set, the office got another district's household.
- **An absence that was sent while the clock was ahead is withdrawn as ordinary news.** An office
  with periods holds a gap for 2027-03, and the clock goes back to January. Its `history` notice has
  the right list, but `"correction": false` and no `differs_from`, so nothing says to bill again.
