# Reviews

## 2027-01-07, of commit 0f5e8be

Two bugs, both in a notice's `correction`. No fault showed in fields, periods or `previous`.

**Tried,** all in the built program:
- Random histories with ties, late reports, retractions, mends and permit edits. Some 120,000
  notices were compared with a separate model.
- Fifty kills under load, with lost calls, lost receipts and rejections. A call that hangs and lands
  after its recall, 200 slow offices beside a quick one, and two workers on one folder.
- Odd text, dates, file names, configs, urls and receipts. Batches that are cut short, repeated or
  not regular files. A batch of 1.5 million households (7 s), and 10,000 batches (4 s).
- A journal that's cut, damaged or put back, and folders reached through links.
- A worker left running over Germany's midnight, with a held move, closures and a night window.

### Bugs

The office has the territory Altdorf and the fields `street` and `members`. Each step is a batch,
followed by `run --once`. `r1` registers h1 on 2025-01-01 at Am Bach 2, Altdorf, with `members` 2
and `name` Maier. `r2` is the same, but with `name` Meier.

**1. After a mended typo, a retracted move gives no correction.** It's so without periods, and with
`"periods_from": "2026-01-01"`.

1. `r1`. The office takes the arrival.
2. `m1` moves h1 to Am Wall 8, Neustadt, on 2026-09-01. The office takes the departure.
3. `r1` is retracted, and `r2` reported. Rightly, nothing is sent.
4. `m1` is retracted.

The arrival should have `"correction": true`, as it does without step 3, since the office holds a
departure that never happened (SPEC.md, and rules 4 and 15 in NOTES.md). It has `false`, so the
office takes it for ordinary news. A mend of a hidden field has decided the flag, against rule 8.

These also give `false` with the mend, and `true` without it:
- `m1` is a `deregister`.
- Step 4 also reports the move again, for 2026-10-01. The office with periods gets a `history`
  notice, and README.md says that a corrected date is a correction.
- After step 2, `m2` moves h1 back to Am Bach 2 on 2026-11-01. The next batch replaces `m1` with the
  same move to Am Wall 9, and the last retracts `m2`. The notice is a departure.

**2. After a mended typo, a late report is a correction to an office without periods.**

1. `r1`, and `u1`, which sets `members` to 3 on 2026-12-01. The office takes the arrival.
2. `r1` is retracted, and `r2` reported. Rightly, nothing is sent.
3. `m1` moves h1 to Lindenweg 3, Altdorf, on 2026-09-01.

The change should have `"correction": false`, as it does without step 2, and for an office with
periods. NOTES.md says that a late report is ordinary news, and `r2` made all that the office was
shown true again. It has `true`. Rule 13 keeps such an office's notices as they were, so a cure
changes that rule too.

### For the owner to decide

README.md or NOTES.md allows each of these. Each was seen, and could hurt someone.

- **A mend can undo a change of the same date.** `r1` is followed by an update to `members` 3, also
  of 2025-01-01. Replacing `r1` with `r2` puts `members` back to 2, and the office is told so.
- **A retracted move is sent** if its retraction shares a batch with another household's mistake.
  `run --once` exits with 0, and only the log and the count in `status` point to the refusal.
- **A restore can lose notices silently.** After an older data folder is put back, `status` says
  "0 behind" while the office holds something else. If its receipts have no stamps, it then misses
  the next arrival, with exit code 0. A journal that's cut short loses its end with just a line in
  the log. Nothing shows that an office has lost its own data.
- **Slips in a batch pass without a word.** A move dated before the registration does nothing, and
  one to `"Altdorf "`, with a space, is a departure from Altdorf.
- **One bad notice blocks an office** that fails on it without naming it. After four runs it held
  none of its 21 households.
- **A narrowed permit thins out `previous`.** A departure for a lost district has `"previous": {}`,
  so there's no address for the bin. Striking off a field sends a change whose `previous` equals its
  `fields`. An office that loses a place also loses its past periods there, with `differs_from`.
- **News that comes before a mend can be a false correction.** An office with periods holds a move
  of 2026-09-01. A batch has an update of 2026-03-01, and then replaces that move with the same.
- **An office without periods never hears of a corrected date,** even one that's six months off.
- **Looking for a mend can take long:** 25 s, with 20,000 changes before `periods_from` reported
  again.
