# Notes

There's no open question about the spec. README.md explains the terms that are used here.

## Rules that must always hold

### What an office may learn
1. An office never receives a field outside its list, or the fields of a household outside its
   territory, in any part of a notice. A departure's `previous` only has those from when the
   household was inside. No period has a day before `periods_from`.
2. Only an area with nothing but its `town` gives an office a whole town.
3. No office hears of a change before its date, in periods or otherwise.
4. Nothing in a notice, its `since`, periods and `correction` included, depends on fields or places
   that are hidden from that office. For `correction`, the territory that it had for its last notice
   of that household isn't hidden, but a field that it has lost is.

### Delivery
5. An office never receives a notice in which nothing it can see has changed.
6. After catching up, each office holds exactly its permitted view of the registry, however late or
   often that was corrected. With `periods_from`, that's so for every day from then through today.
7. No change is lost and no notice is taken twice, whatever crashes or goes unanswered. A notice
   counts as taken only if the office stored that very notice, wherever its receipts give stamps and
   name what it rejects.
8. An office that has rejected a household is still behind on it, and that keeps no other from it.
9. No office is called outside its hours.

### Retractions and mends
10. A change whose retraction was accepted before sending leaves no notice, whichever arrived first.
    An office that still holds what it was told of a retracted move gets a correction, unless it
    proved true after all. So does one whose periods a retraction alters, wherever the rules below
    call for one, unless that's made good. Where this clashes with rule 4, rule 4 wins.
11. A mend that changes nothing for an office with periods never makes later news a correction. And
    for any office, a mend that it can't see never changes a later `correction`, within README.md's
    limit on news that comes before a replacement. Where these two clash, the first wins.

### What a notice replaces
12. Every value in `previous` comes from the last notice of that household that this office took.
    `with_previous` changes nothing else in a notice, nor when one is due.

## Other rules

### Batches and changes
- A household's changes apply in the order of their dates, and on the same date as they arrived.
- A move or an update has no effect if the household isn't registered on its date.
- A batch is refused if it gives a used id to another change, or names a household that was never
  registered. So is anything in the inbox that's named like a batch but isn't a regular file. Later
  batches go on, and don't wait for it to be put right.
- A retraction waits for its change with no time limit. That change is checked like any other, and a
  retracted registration still lets a batch name its household.
- A change or a retraction that comes again is ignored. A retraction is final.
- A household's history is never erased, since any change may still be retracted.
- A batch is moved to inbox/.picked/ before it's read, and its name is then free for another. It
  stays there until it's in the journal or refused, and a restart begins with it.

### Notices
- An address with no district is only in a territory that has its whole town.
- An office without `periods_from` can see only fields, and not dates. So moving a change from one
  past date to another sends it nothing, and it keeps the first `since`. It doesn't hear of a stay
  that began and ended during its closure, or that a stay which it has seen end was retracted.
- `since` isn't cut to `periods_from`, and a `history` notice has it like any other.
- The order of notices may depend on hidden changes. It follows the order of a batch, where an
  update of a hidden field can put its household first.
- The date follows the clock, even backward. What was sent while the clock was ahead is corrected,
  and the correction's `previous` repeats what the office was told too early. README.md gives a
  limit.

### Corrections
- A notice counts as sent when the office has taken it. So a retraction also cancels one that was
  tried while the office was down.
- Judged by its fields, a notice is a correction only if a retraction took back something that the
  office was shown, and no later change made that true after all. What was true only before the last
  standing change that the office can see doesn't count, and nor does a stretch whose last day is
  before the `since` that it was told. That `since` is worked out afresh, without any fields that
  have been struck off.
- It's also one if the change behind that `since` was retracted, the told fields haven't been true
  from then on, and the retraction alters the view once late reports up to that day are counted. So
  a retracted departure is corrected even if the registration before it was wrong too.
- A notice is only judged day by day if it and the household's last both have `periods`. A date
  that's corrected to an earlier one counts too: a retraction took back a day on which something
  began, and the new list has that on the day before as well.
- A notice with periods whose fields differ is also a correction whenever it would be one without
  periods. So there can be one while `periods_from` is in the future, or after the clock goes back.
- A change isn't hidden once a retraction uncovers it. If a departure is retracted, the next move,
  between two outside places, becomes the one by which the household left. So it can decide whether
  the next notice is a correction, even if a late report has covered it again.

### Replacements
- In the rules for corrections, a replacement counts as if the last notice had been based on it, if
  it leaves the office's view of every day as it was. That's by the permit of that notice, less any
  fields struck off since. It may alter the days before `periods_from`, or without periods the date
  of the first registration, as long as that notice's `since` stays.
- A new change is a replacement if a retracted one can be left out with it, and not without it. If a
  retracted change made no difference to the office, the next new one that makes none takes its
  place. That needs the same date while another retraction isn't mended. An update of only hidden
  fields plays no part.
- Retractions with no change of their household between them count as one batch.
- A move into the territory while the household isn't registered may count as news, even if it was a
  replacement. It looks like one that was held for later, so the two halves of rule 11 clash there.

### Retractions that are made good
- Whatever the rules for corrections say, nothing has been taken back from an office with periods if
  the retractions were made good. That's so if the changes that still stand of its last notice, with
  those reported since up to some point, give just its fields and periods. Of the latter, those that
  take effect after the view was last right are left out.
- Some changes are never left out, if they came by the end of the last retraction's batch. Those are
  the replacements dated no later than the last notice's changes. If only a retraction makes that
  notice wrong on the day of its `since`, they're all the changes up to that day instead.
- So one batch that retracts a departure from before `periods_from`, and reports an earlier absence
  that was over by that date, gives a correction. A return that comes in a later batch is ordinary.
- A mend makes good if it's right by today's permit, or by that of the last notice less any fields
  since struck off. It may be wrong in those fields, since rule 4 wins over rule 10. The journal has
  no record of a permit that came and went between the two. If the last notice had no list, only
  today's permit counts, with the days that it covers today.

### Edits of the config
- If an office's territory or fields are edited, it gets ordinary notices that bring it to its new
  view. A new office gets an arrival for each household. One that's taken out of the config is told
  nothing, and carries on from where it was if it's put back under the same name.
- What was taken back has to be visible both under today's permit and under the one that the last
  notice was written for, so a field has to be on both lists. A notice from before the journal kept
  permits is judged by today's alone, leaving out values that the office doesn't hold. A day only
  counts if both permits have a `periods_from` that isn't after it.
- Today's permit says whether a later change made it true after all. Suppose that an office took a
  departure to B, street y, and that move is retracted and reported again with street z. If B is
  then added to its territory, the arrival is ordinary news. It's a correction if the move was also
  given another date, and the office had no periods.
- By rules 1 and 4, `previous` is empty if the last notice was about a place that the office has
  since lost, unless the household has also had all those values at once in today's territory, as
  after a move that changed none of them.

### Calls and receipts
- A call may begin up to the last moment of an office's hours. After a failure the worker waits 1 s,
  and twice as long each time up to 5 minutes. It never gives up.
- Each call has a connection of its own, and carries no credential.
- The inbox is read every second, and a round of calls only begins once it's empty. So offices wait
  while batches come faster than they're taken in. A retraction that comes once a round has begun is
  too late for that round.
- A delivery that was made before there were stamps is recalled without one, and a receipt with any
  stamp is out of step with it. A receipt whose `stamp` is null has none.
- Any receipt that settles the delivery ends "out of step", even one without a stamp.

### Rejections
- A rejected household is offered afresh while its view differs from the one that was rejected. So a
  change that's undone before the office can be called doesn't bring it back. But once the office
  needs no notice of it, the rejection is over, and whatever is due after that is offered.
- A rejection belongs to the run that gets its receipt, even by recalling an earlier run's delivery.
  That run sets the household aside, and exits with 3 even if the office takes a later notice of it.
- A receipt that rejects notices isn't a failure, so the next delivery doesn't wait. It may name a
  household twice. `status` still lists the rejections of an office that's out of the config.

### The worker
- Only one worker can use a data folder. It exits if it can't write there.
- The log names offices, files, changes and rejected households, and never shows a field's value.
