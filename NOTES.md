# Notes

## Open questions
- Should clearing a choice need `--clear`, as a day's hours now do? `use walk` looks like a question,
  but it clears walk's choice, even one that's being passed over, and answers only where walk stands.
  For now it stays as its ticket asked.

## Rules that must always hold
1. A take number is never used twice within a move, and a logged take is never lost.
2. A failed check puts in doubt every take that it affects since the last good check, and leaves
   alone those from before it.
3. A marker fault affects only takes with that performer in them. A camera fault affects everyone.
4. A move is finished only while it has an approved take that is free of doubt. If it has one, we
   fall back on it, and nobody is called for a reshoot.
5. Every unfinished move is on the list once, under its cast, and the cast that breaks up first
   comes first.
6. What the command says it logged is saved, whole, even if the power fails or two operators log at
   once.
7. Takes and checks are logged as they were given. Only `amend` changes a take's rating or cast, only
   `amend` with `--after` changes its place, and only `amend-check` changes a finding or whose
   markers were checked. No correction renumbers or loses a take or a check, or changes any but the
   one that was named.
8. No name is blank or has control characters. No two moves share a name, and no two performers do.
   Every cast and every marker check names known performers. A log that breaks this is refused, and
   never repaired by guessing.
9. A performer's own list names their markers while a fault in them could still reopen any move,
   even one that they only stood in for, and even after their departure time.
10. A take that's logged late, or moved, has the doubt and calibration that it would have had if it
    had been logged on time. A check that's given to another performer acts as if it had always been
    theirs.
11. A scheduled move lies within one stretch of stage hours, while its whole cast is here, and
    overlaps no other.
12. Every move on the list is either scheduled once or reported as not fitting, and no other move is.
13. Hours, minutes and arrivals never change a take, doubt, a pick or the list's order, or stop
    anything from being logged.
14. A move's pick is always approved and free of doubt. It's the chosen take whenever that is both.
    Otherwise, or with no choice, it's the best rated such take, and the highest numbered of equals.
    `use` never forces a take that's rejected or in doubt.
15. Only `use` changes a choice. Choosing or clearing never changes a take, a check, or another
    move's pick.
16. Unless its move is dropped, a choice that's being passed over is always named by `list`, `picks`
    and that move's `show`.
17. Asking for a day's hours never writes the log.

## Other rules
- Either kind of refit counts as a good check from then on, and only a `slipped` one casts doubt on
  earlier takes. So after a `routine` one, no later failed check reaches the takes before it.
- Takes that were shot after a failed check, and before the next good one, are in doubt too.
- A later good check doesn't lift doubt. Only amending a check, or a take's cast or place, does.
- A take that no check has vouched for isn't in doubt. It finishes its move, and the list names the
  checks that are still worth making.
- "Acceptable" and "approved" are the same: a rating of `best` or `ok`.
- An approved take with a stand-in finishes its move. Marker faults go by who was really in the take,
  and reshoots go by the move's planned cast, even if they have left. So a reshoot isn't on the
  stand-in's own list until `move` gives it to them.
- A failed check prints the moves that it reopened, and how many are left in all. If it puts no take
  in doubt, it prints neither. `list` has the rest.
- Which takes a check covers goes by their places among the checks, and never by the computer's clock.
- `--after` refuses any number but 0 or a check's, even a negative one or a fraction, with exit code
  1. Anything that isn't a number is a wrong command line.
- Names match whatever their case and surrounding spaces, and keep their first spelling. Macrons
  count, so Maui isn't Māui, and so do doubled spaces.
- A new cast doesn't reopen a finished move, so a walk from each of two performers needs two names.
- Bringing back a dropped move isn't adding one, so its answer has no `New move: `.
- A time in the hour that the clocks repeat means the first. One in the hour they skip is refused.
- A take needs its move and its performers to have been added first, so that a typo can't start a
  second run of numbers, or hide a take from a marker fault.
- Casts with the same deadline are listed by name, and a cast's moves in the order of planning.
- A performer has left once their time has come. They stay on the list, marked, and takes with them
  can still be logged. The list for everyone stops asking for their markers, but their own still asks.
- The checks still worth making go by each finished move's pick, even if it has a safe take to fall
  back on, and never by a fallback. A performer's list counts the moves that are planned for them, or
  whose pick they're in.
- A take can't be deleted. One that was logged by mistake is amended to `reject`, and keeps its number.
- A dropped move can't have new takes, even late ones.
- `amend-check` answers in its usual form when it gives a check away. It doesn't add `No take has
  Anna in it.`, or say that the old owner's new takes will be in doubt.
- Whether a take is before or after a check, for `This doesn't reach takes before check 1.`, goes by
  its place and its real cast. `amend-check` never gives that line.
- `minutes` refuses any number but a whole one from 1 to 600 with exit code 1. A word there, a date
  or a time that can't be read, or a date with no time for `schedule`, is a wrong command line.
- Two stretches can't touch, since each time has to be later than the last. None runs past midnight.
- Times may have seconds, which count but aren't printed. Moves only start on whole minutes, so
  someone who arrives at 11:10:30 is first shot at 11:11.
- Hours that have passed still count as stage hours. If no others are set, nothing fits.
- The warning's minutes are the total that those moves take, as in `(1745 min)`, and not how much
  more time would make them fit.
- After `performer` or a setting, the warning counts everyone's moves, even those that didn't fit
  before. `move`, `drop`, `take`, `amend`, `use`, and a check that changes no take's doubt never give it.
- `schedule DATE TIME` also goes by that time for who has left, and whose markers are worth checking.
  It still counts every take and check in the log, even those that were logged later.
- `use MOVE` is refused for a dropped move too, so bring the move back to clear its choice.
- `move` only says where a move stands if it's finished, so only then does it name a choice that's
  being passed over. A check names one once, after the count, even if its row says `still to shoot`.
