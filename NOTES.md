# Notes

## Open questions about the spec
- **When does a notice count as sent?** We say: when the office has taken it. A delivery with no
  receipt is never sent again. The worker asks the office whether it took it, and if not, writes a
  new one. So a retraction also cancels a notice that was tried while the office was down.
- **Is a change's date something that an office can see?** We say no: only fields are. So moving a
  change from one past date to another sends nothing, and the office keeps the first `since`.
- **Should an office hear of a stay that began and ended during its closure?** We say no, as the
  backlog is condensed to what differs from what it holds.

## Rules that must always hold
1. An office never receives a field outside its list, or the fields of a household outside its
   territory.
2. An office never receives a notice in which nothing it can see has changed.
3. No office hears of a change before its date.
4. A move that's retracted before sending leaves no notice. An office that was told gets a
   correction.
5. After catching up, each office holds exactly its permitted view of the registry.
6. No change is lost and no notice is taken twice, whatever crashes or goes unanswered.
7. No office is called outside its hours.
