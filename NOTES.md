# Notes

## Open questions
Each says what the program does today.

- **Should `amend-check` warn of more when it gives a check away?** Its answer has the usual form. So
  it doesn't add `No take has Anna in it.`, as `markers Anna fail` would. And if it takes away the
  pass that had mended Tama's markers, it names his takes that are now in doubt, but doesn't say
  that new ones will be too.

## Rules that must always hold
1. A take number is never used twice within a move, and a logged take is never lost.
2. A failed check puts in doubt every take that it affects since the last good check, and leaves
   alone those from before it.
3. A marker fault affects only takes with that performer in them. A camera fault affects everyone.
4. A move is finished only while it has an approved take that is free of doubt. If it has one, we
   fall back on it, and nobody is called for a reshoot.
5. Every unfinished move is on the list once, under its cast, and the cast that breaks up first
   comes first.
6. What the command says it logged is saved, whole, even if the power fails or two operators log at
   once.
7. Takes and checks are logged as they were given. Only `amend` changes a take's rating or cast, only
   `amend` with `--after` changes its place, and only `amend-check` changes a finding or whose
   markers were checked. No correction renumbers or loses a take or a check, or changes any but the
   one that was named.
8. No name is blank or has control characters. No two moves share a name, and no two performers do.
   Every cast and every marker check names known performers. A log that breaks this is refused, and
   never repaired by guessing.
9. A performer's own list names their markers while a fault in them could still reopen any move,
   even one that they only stood in for, and even after their departure time.
10. A take that's logged late, or moved, has the doubt and calibration that it would have had if it
    had been logged on time. A check that's given to another performer acts as if it had always been
    theirs.

## Other rules
- Either kind of refit counts as a good check from then on, and only a `slipped` one casts doubt on
  earlier takes. So after a `routine` one, no later failed check reaches the takes before it.
- Takes that were shot after a failed check, and before the next good one, are in doubt too.
- A later good check doesn't lift doubt. Only amending a check, or a take's cast or place, does.
- A take that no check has vouched for isn't in doubt. It finishes its move, and the list names the
  checks that are still worth making.
- "Acceptable" and "approved" are the same: a rating of `best` or `ok`.
- An approved take with a stand-in finishes its move. Marker faults go by who was really in the take,
  and reshoots go by the move's planned cast, even if they have left. So a reshoot isn't on the
  stand-in's own list until `move` gives it to them.
- A failed check prints the moves that it reopened, and how many are left in all. If it puts no take
  in doubt, it prints neither. `list` has the rest.
- Which takes a check covers goes by their places among the checks, and never by the computer's clock.
- `--after` refuses any number but 0 or a check's, even a negative one or a fraction, with exit code
  1. Anything that isn't a number is a wrong command line.
- Names match whatever their case and surrounding spaces, and keep their first spelling. Macrons
  count, so Maui isn't Māui, and so do doubled spaces.
- A new cast doesn't reopen a finished move, so a walk from each of two performers needs two names.
- Bringing back a dropped move isn't adding one, so its answer has no `New move: `.
- A departure in the hour that the clocks repeat means the first. One in the hour they skip is refused.
- A take needs its move and its performers to have been added first, so that a typo can't start a
  second run of numbers, or hide a take from a marker fault.
- Casts with the same deadline are listed by name, and a cast's moves in the order of planning.
- A performer has left once their time has come. They stay on the list, marked, and takes with them
  can still be logged. The list for everyone stops asking for their markers, but their own still asks.
- The checks still worth making go by each finished move's pick, even if it has a safe take to fall
  back on, and never by a fallback. A performer's list counts the moves that are planned for them, or
  whose pick they're in.
- A take can't be deleted. One that was logged by mistake is amended to `reject`, and keeps its number.
- A dropped move can't have new takes, even late ones.
