# Notes

## Rules that must always hold
1. A take number is never used twice within a move. No take or check is ever lost or renumbered.
2. A failed check puts in doubt every take that it affects since the last good check, and leaves
   alone those from before it. A marker fault affects only takes with that performer in them, and a
   camera fault affects everyone.
3. A move is finished exactly while it has an approved take that is free of doubt, and its pick is
   always such a take. That's the chosen take if it qualifies, or else the best rated, and the highest
   numbered of equals. `use` never forces a take that's rejected or in doubt.
4. Unless its move is dropped, a choice that's being passed over is always named by `list`, `picks`
   and that move's `show`.
5. Every unfinished move that isn't dropped is on the list once, under its cast, and the cast that
   breaks up first comes first.
6. A performer's own list names their markers while a fault in them could still reopen any move,
   even one that they only stood in for, and even after their departure time.
7. Every move on the list is either scheduled once or reported as not fitting, and no other move is.
   A scheduled move lies within one stretch of stage hours, while its whole cast is here, and overlaps
   no other.
8. Takes and checks are logged as they were given, and a command changes only what it names.
   - Only `amend` changes a take's rating or cast, and only with `--after` does it change its place.
   - Only `amend-check` changes a finding, or whose markers were checked.
   - Only `use` changes a choice. It never changes a take, a check or another move's pick.
   - Hours, minutes and arrivals never change a take, doubt, a pick or the list's order, or stop
     anything from being logged.
   - A command that only prints never writes the log. That includes asking for a day's hours.
9. A take that's logged late, or moved, has the doubt and calibration that it would have had if it
   had been logged on time. A check that's given to another performer acts as if it had always been
   theirs.
10. What the command says it logged is saved, whole, even if the power fails or two operators log at
    once.
11. No name is blank or has control characters. No two moves share a name, and no two performers do.
    Every cast and every marker check names known performers. A log that breaks this is refused, and
    never repaired by guessing.

## Other rules

### Names, numbers and times
- A name keeps its first spelling. Macrons count, so Maui isn't Māui, and so do doubled spaces.
- Bringing back a dropped move isn't adding one, so its answer has no `New move: `.
- `--after` and `minutes` refuse any number that they can't use with exit code 1, even a negative
  one or a fraction. A word there, a date or a time that can't be read, or a date with no time for
  `schedule`, is a wrong command line.
- A time in the hour that the clocks repeat means the first. One in the hour they skip is refused.
- Times may have seconds, which count but aren't printed. So someone who arrives at 11:10:30 is first
  shot at 11:11.

### Takes, checks and choices
- SPEC.md's "acceptable" take is the same as an approved one.
- An approved take with a stand-in finishes its move. Reshoots go by the move's planned cast, even if
  they have left, so a reshoot isn't on the stand-in's own list until `move` gives it to them.
- Of the remaining shots, a check or its correction lists only those that it reopened. If it changes
  no take's doubt, it prints no count and no `WON'T FIT` line.
- Whether a take is before or after a check, for `This doesn't reach takes before check 1.`, goes by
  its place and its real cast.
- `move` names a choice that's being passed over only if the move is finished. A check names one
  once, after the count, even if its row says `still to shoot`.

### The list and the schedule
- Casts with the same deadline are listed by name, and a cast's moves in the order of planning.
- A performer has left once their time has come. They stay on the list, marked, and takes with them
  can still be logged. The list for everyone stops asking for their markers.
- The checks still worth making count a move even if it has a safe take to fall back on. On a
  performer's list, they count the moves that are planned for them, or whose pick they're in.
- Two stretches can't touch, since each time has to be later than the last. None runs past midnight.
- Hours that have passed still count as stage hours. If no others are set, nothing fits.
- The `WON'T FIT` line's minutes are the total that those moves take, and not how much more time would
  make them fit.
- `schedule DATE TIME` also goes by that time for who has left, and whose markers are worth checking.
  It still counts every take and check in the log, even those that were logged later.
