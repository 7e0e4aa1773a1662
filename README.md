# retake

`retake` is a command for the operator of a motion capture stage. Between takes, you log what was
shot, how the director rated it, and each check of the cameras or of a performer's markers. It numbers
the takes, and remembers the calibration that each was shot under. When a check fails, it works out
which takes are in doubt, and which moves have to be shot again before each performer leaves.

Its main rules are [proved](#what-is-proved), such as which takes are in doubt and which moves are
left. Saving the log and wording the answers are [only tested](#what-is-only-tested). Read its
[limits](#limits) before you rely on it.

## A day on the stage

Build it with `stet build -o tmp/retake`, and put that file on your PATH. To try it, go to an empty
folder, and type the lines that begin with `$`. Each example carries on from the one before. Times
are New Zealand's, and the examples are set in 2099 so that nobody has left yet.

First say who is here and when they leave, and then which moves to shoot, and with whom. All of it is
kept in a log, which is retake.json in the working folder, or the file that `--file` names.

    $ retake performer Ana 2099-01-15 17:00
    Started a new log in retake.json.
    New performer: Ana leaves Thu 15 Jan 2099 17:00.
    $ retake performer Tama 2099-01-13 12:30
    New performer: Tama leaves Tue 13 Jan 2099 12:30.
    $ retake move walk Ana
    New move: walk is planned for Ana.
    $ retake move duel Ana Tama
    New move: duel is planned for Ana + Tama.

Log each take and each check as it happens. The director rates a take `best`, `ok` or `reject`, and
the first two count as approved. A move is finished while it has an approved take that is free of
doubt.

    $ retake take walk ok
    walk take 1: ok, with Ana.
    walk is finished, with take 1.
    $ retake cameras pass
    Check 1: the cameras passed.
    $ retake take walk best
    walk take 2: best, with Ana.
    walk is finished, with take 2.
    $ retake take duel best
    duel take 1: best, with Ana + Tama.
    duel is finished, with take 1.

A failed check puts in doubt the takes since the last good one. A camera fault affects everyone, and
a marker fault affects only the takes with that performer. Each move falls back to another approved
take if it can, and otherwise goes back on the list.

    $ retake cameras fail
    Check 2: the cameras FAILED.
    New takes with the cameras are in doubt until a good check is logged.
      walk  doubt on take 2  falls back to take 1
      duel  doubt on take 1  RESHOOT

    Ana + Tama (Tama leaves Tue 13 Jan 2099 12:30)
      duel  next take 2  RESHOOT: doubt on take 1

    1 move left to shoot in all.

Once the cameras are recalibrated, log a pass and carry on. Before anyone goes home, `list` says what
is left for them, and which checks are still worth making.

    $ retake cameras pass
    Check 3: the cameras passed.
    $ retake take duel best
    duel take 2: best, with Ana + Tama.
    duel is finished, with take 2.
    $ retake list Tama
    Nothing is left to shoot with Tama.

    Check these before anyone leaves, since a fault could still reopen finished moves:
      the cameras     1 move
      Ana's markers   1 move
      Tama's markers  1 move

Make those checks. At the end of the day, `picks` gives the take to use for each finished move, with
the numbers of the good checks that it was shot under, or `unchecked` where none came before it.

    $ retake cameras pass
    Check 4: the cameras passed.
    $ retake markers Ana pass
    Check 5: Ana's markers passed.
    $ retake markers Tama pass
    Check 6: Tama's markers passed.
    $ retake list
    Nothing is left to shoot.
    $ retake picks
    walk  take 1  ok    cameras unchecked, Ana unchecked
    duel  take 2  best  cameras #3, Ana unchecked, Tama unchecked
    2 moves finished.

To look back, `retake show walk` prints that move's takes, and `retake checks` prints every check.

## Choosing a take

A move's pick is its best rated take that is free of doubt, and the highest numbered of equals. If
the director prefers another, choose it with `use`, and leave the ratings as they are.

    $ retake take walk best
    walk take 3: best, with Ana.
    walk is finished, with take 3.
    $ retake use walk 1
    walk is finished, with take 1 (chosen).
    $ retake use walk
    walk is finished, with take 3.

With no number, `use` clears the choice, as it did there. **To look at a move's choice, use `show`.**

The choice stands until you choose again or clear it, even if a better take is logged, or the move
is recast, or dropped and brought back. `picks` marks it `chosen`, and the checks still worth making
go by it.

Only an approved take that is free of doubt can finish a move, so `use` refuses one that's rejected
or in doubt. If the chosen take is rejected or put in doubt later, the move falls back to the pick
that it would have with no choice, or is shot again. The choice is kept, and applies again if a
correction puts that take right. A check's row whose pick is the chosen take ends with `(chosen)`.

While a choice is being passed over, and its move isn't dropped, answers have the line `walk's chosen
take 2 is in doubt.` or `walk's chosen take 2 is rejected.` If it's both, it says rejected. It comes:

- after any line that says that the move is finished, or still to shoot, as in `show` and `take`;
- in `list`, `schedule` and `picks`, after the count and any `WON'T FIT` line, in the order of
  planning. A performer's list has the moves that are planned for them, or whose chosen take they're in;
- in the same place in the answer to a check or its correction, for just the moves in its rows.

## Will it fit?

Say when the stage can shoot, how long moves take with all of their takes, and who comes late. Each
setting replaces what it set before, and a reshoot needs all of its move's time again. `schedule` then
prints a timetable from the time that you give it, or else from now.

    $ retake move chase Ana Tama
    New move: chase is planned for Ana + Tama.
    $ retake move haka Tama
    New move: haka is planned for Tama.
    $ retake hours 2099-01-13 11:00 11:45 12:00 13:00
    Stage hours on Tue 13 Jan 2099: 11:00-11:45, 12:00-13:00.
    $ retake minutes 10
    The usual move takes 10 min.
    $ retake minutes 30 chase
    chase takes 30 min.
    $ retake arrives Tama 2099-01-13 11:10
    Tama arrives Tue 13 Jan 2099 11:10.
    $ retake schedule 2099-01-13 11:40
    Tue 13 Jan 2099 12:00  chase  30 min  Ana + Tama

    These WON'T FIT:
    Tama (leaves Tue 13 Jan 2099 12:30)
      haka  next take 1  not shot yet

    2 moves left to shoot.
    1 move WON'T FIT in the schedule (10 min).

    Check these before anyone leaves, since a fault could still reopen finished moves:
      the cameras    1 move
      Ana's markers  1 move

The schedule follows one rule. The stage shoots one move at a time, in one go. At each free minute,
it starts the first move on the list that can be shot then: its whole planned cast has arrived, and
it will end within that stretch and by their first departure. If no move can start, it waits. Minutes
are real ones when the clocks change.

Once any day has stage hours, `list`, `schedule`, and any check or correction that counts the moves
left, add the `WON'T FIT` line after that count if some won't. `list Tama` counts only his moves, in
everyone's schedule. `performer`, `arrives`, `minutes`, and `hours` when it sets or clears a day, end
with the line that `list` would then print. Without stage hours there's no warning, and `schedule` is
refused.

## Putting things right

`amend` corrects a take, and `amend-check` corrects a check. Takes and checks keep their numbers,
and can't be deleted. If you logged one by mistake, amend the take to `reject`, or the check to `void`.

### Logging late

Doubt and calibrations go by each take's place among the checks, and never by the computer's clock.
So log things in the order in which they happen. If you missed a take, look up the last check before
it with `retake checks`, and give that number to `--after`. Here a walk is logged between checks 1 and
2, and then moved to before the first check.

    $ retake take walk best --after 1
    walk take 4: best, with Ana.
    It's in doubt, by check 2: the cameras FAILED.
    walk is finished, with take 3.
    $ retake amend walk 4 best --after 0
    walk take 4: best, with Ana.
    walk is finished, with take 4.

A void check counts as a place too. A late take gets its move's next number, and shows the time when
it was logged.

A check that's logged late goes at the end. So move each take that was really shot after it, giving
its rating again. Here Tama's slipped markers were refitted between haka's takes 1 and 2, but that's
only logged after take 2.

    $ retake take haka ok
    haka take 1: ok, with Tama.
    haka is finished, with take 1.
    $ retake take haka best
    haka take 2: best, with Tama.
    haka is finished, with take 2.
    $ retake refit Tama slipped
    Check 7: Tama's markers had SLIPPED, and were refitted.
      haka  doubt on takes 1, 2  RESHOOT

    Tama (leaves Tue 13 Jan 2099 12:30)
      haka  next take 3  RESHOOT: doubt on takes 1, 2

    2 moves left to shoot in all.
    $ retake amend haka 2 best --after 7
    haka take 2: best, with Tama.
    haka is finished, with take 2.

If you've already logged checks that really came after the late one, void those first. Log the late
one, and then those again, in their true order. Then move every take that was shot after the late
one, by the new check numbers.

### Naming the wrong person

If you logged a marker check or a refit for the wrong performer, give it to the right one. It keeps
its number, place and time, and acts as if it had always been theirs. Here it was really Ana's markers
that failed.

    $ retake markers Tama fail
    Check 8: Tama's markers FAILED.
    New takes with Tama's markers are in doubt until a good check is logged.
      haka  doubt on take 2  RESHOOT

    Tama (leaves Tue 13 Jan 2099 12:30)
      haka  next take 3  RESHOOT: doubt on takes 1, 2

    2 moves left to shoot in all.
    $ retake amend-check 8 fail Ana
    Check 8: Ana's markers FAILED.
    New takes with Ana's markers are in doubt until a good check is logged.
      walk  doubt on take 3  keeps take 4
      haka  take 2 cleared   now uses take 2

    1 move left to shoot in all.

Names match whatever their case and surrounding spaces, but Anna is a different person from Ana. Two
things help you to notice a misspelling:

- The answer begins with `New performer: ` or `New move: ` whenever one was added.
- `markers Anna fail` and `refit Anna slipped` end with `No take has Anna in it.` if no take of any
  move has her, dropped or not. The check is still logged, so give it to Ana if it was hers.

### Mistyping a check

`cameras pass` shields the takes before it, even if you meant `fail` and type that straight
afterwards. Correct the mistyped check itself.

    $ retake cameras pass
    Check 9: the cameras passed.
    $ retake cameras fail
    Check 10: the cameras FAILED.
    New takes with the cameras are in doubt until a good check is logged.
    This doesn't reach takes before check 9. If that check was wrong, use amend-check.
    $ retake amend-check 9 fail
    Check 9: the cameras FAILED.
    New takes with the cameras are in doubt until a good check is logged.
      haka  doubt on take 2  RESHOOT

    Tama (leaves Tue 13 Jan 2099 12:30)
      haka  next take 3  RESHOOT: doubt on takes 1, 2

    2 moves left to shoot in all.

`cameras`, `markers` and `refit` give that hint about `amend-check` when they log a fault, and that
equipment's previous check was a pass or a routine refit. Void checks are ignored. Some take must have
used the equipment before that check, and none after it. Takes of any rating count, even of dropped
moves.

## Commands

| Command | What it does |
|-|-|
| `performer NAME DATE TIME` | Adds a performer, or changes when they leave. |
| `move NAME PERFORMER...` | Adds a move, changes its cast, or brings back a dropped one. A finished move stays finished, and the answer says so. |
| `drop MOVE` | Takes a move off the list. |
| `take MOVE RATING [PERFORMER...] [--after N]` | Logs a take as `best`, `ok` or `reject`, and numbers it. Name the cast if it isn't the planned one. It comes after every check, or just after check N. |
| `cameras RESULT` | Logs a camera check as `pass` or `fail`. |
| `markers PERFORMER RESULT` | Logs a check of one performer's markers as `pass` or `fail`. |
| `refit PERFORMER REASON` | Logs a marker refit as `routine` or `slipped`. Both count as a good check from then on, and `slipped` also as a failed one for the takes before it. |
| `amend MOVE NUMBER RATING [PERFORMER...] [--after N]` | Corrects a take's rating, and its cast or its place if you give one. |
| `amend-check NUMBER RESULT [PERFORMER]` | Corrects a check to `pass`, `fail`, `routine`, `slipped` or `void`. Name a performer to give them a marker check or a refit. |
| `use MOVE [NUMBER]` | Chooses the take to use for a move, which has to be approved and free of doubt. With no number, it clears the choice. |
| `hours DATE [FROM TO]...` | Sets that day's stretches of stage time, in order. With no times, it only prints them. |
| `hours DATE --clear` | Clears that day's stage hours, if it has any. It takes no times. |
| `minutes N [MOVE]` | Sets how long a move takes to shoot, all takes included, from 1 to 600. With no move, it sets that for every move without its own, which starts as 5. |
| `arrives NAME DATE TIME` | Sets when a performer arrives. Anyone without an arrival is here from the start. |
| `list [PERFORMER]` | Prints the remaining shots, grouped by cast, earliest departure first. |
| `schedule [DATE TIME]` | Prints a timetable for the remaining shots, and those that won't fit, from now or as if it were the given time. |
| `show MOVE` | Prints a move's takes, with their calibrations and any doubt, and then its pick and any choice. |
| `picks` | Prints the take to use for each finished move: the chosen one if it's approved and free of doubt, or else the best rated that is, and the highest numbered of equals. |
| `checks` | Prints every check and refit, with its number. |

It exits with 1 if it refuses a command, 2 for a wrong command line, 3 if the log can't be read or
saved, and 4 if the command was carried out but its answer couldn't be printed.

## Limits

### Takes and checks

- A mistyped check can't be told from a true one. Once a take with that equipment has followed it,
  a later fault gives no hint about it.
- Checks can't be moved or inserted. "Logging late" shows what to do instead.
- A `routine` refit counts as a good check, so no later fault in those markers reaches the takes
  before it, even if nobody checked them.
- The checks still worth making go by each move's pick, and ignore a take that it could fall back to.
  That holds even for a stand-in's take after `use` has chosen another, so a stand-in may leave with
  their markers unchecked, and their take may later become the pick.
- A late take gets its move's present cast. Name its cast if the move has been recast since.
- A correction that both doubts and clears takes of one move may say `falls back to` of a better take
  than before. The take's number is right.

### The schedule

- It doesn't search for a better order, so a move that won't fit might if you shot in another.
- It allows no time for recalibrating.
- `move` and `amend` give no `WON'T FIT` line, even if they leave a move without room. `list` does.

### Names

- Near spellings aren't guessed at. Even an Ana that was pasted with an invisible character is a
  second person.
- A few letters don't match across case, so `Işık` and `IŞIK` are two names.
- No command removes or renames a performer.

### The log

- Only `performer` starts a log, and it does so in any folder that has none. Its answer then begins
  with `Started a new log in retake.json.`, or the name that `--file` gave. If you didn't expect that,
  you're in the wrong folder or have mistyped the name. Delete the new file, or later commands will go
  on using it.
- Operators who share a log should all name the same file, or a symbolic link to it. A copy, a hard
  link or a restored backup becomes a separate log, which gives out the same take numbers.
- Commands that wait for the log may be logged in either order. If the order of a take and a check
  matters, wait for the first one's answer before you type the second.
- A save that's reported as failed may have worked. After exit code 3 from a failing disk, look at
  `show` or `checks` before you log the same thing again.
- An edit by hand that leaves the log consistent, such as a changed rating or a deleted last take,
  can't be noticed, and a deleted take's number is given out again. Never delete a check from the file,
  since later takes would then fall among the wrong checks. Use `amend-check NUMBER void`.
- Logs from earlier versions open as they are. But a version without `schedule` refuses a log that
  this one has saved, and a version without `use` refuses one that has a choice in it. So operators who
  share a log should update together.

## What is proved

The proofs cover what a command does to the log once it's loaded, and what is worked out from it.
Loading and saving the right contents, and printing the right answer, are only tested (see "What is
only tested"). The proofs don't rule out a crash.

These rules are proved of what a command does to the log:

- A take is logged for the move that was named, with the rating given, and with the cast that was
  named or else the planned one. Its place is just after the check that `--after` names, or else
  after every check so far. Its number is higher than every earlier one in its move.
- `cameras`, `markers` and `refit` each add one check at the end, with the equipment and the finding
  that they were given.
- No command removes or renumbers a take or a check, changes the time when it was logged, or moves a
  check. Only `amend` changes a take's rating or cast, and only with `--after` does it change its
  place. Only `amend-check` changes a finding, or whose markers were checked. Each changes just the
  one that was named, to what was given.
- `performer`, `move` and `drop` change only the performer or the move that they name. No command
  gives two moves, or two performers, the same name.
- `hours`, `minutes` and `arrives` each replace just the setting that they name, with what was given.
  They change no take, check, cast or departure, and no other command changes a setting. A day
  that has stage hours is left with none only by `hours --clear` for that day.
- `use` sets or clears just the choice of the move that it names, and a take that it accepts becomes
  that move's pick. It changes no take, no check and no other move's pick. No other command changes
  a choice, and a new move has none.
- A refused command (exit code 1) changes nothing. A command is refused exactly when it:
  - needs a performer, move, take or check that isn't in the log;
  - plans a move with no cast, or names a dropped move in `take` or `use`;
  - chooses a take that's rejected or in doubt;
  - corrects a camera check to a refit, or gives it to a performer;
  - gives an impossible time, hours that don't pair up in order, or minutes that aren't a whole
    number from 1 to 600;
  - or asks for a schedule with no stage hours.
- Hours, minutes and arrivals never stop anything from being logged.
- A change is answered only after its save has succeeded, and a command that only prints never writes.
  That includes asking for a day's hours.

The next rules are proved of what is worked out from the log. They go by each take's place among the
checks, however late the take was logged or amended. A good check is a pass, or either kind of refit.

- A take is in doubt exactly when a fault was found in the cameras, or in the markers of someone in
  that take, with no good check of the same equipment between the take and the fault. Logging
  another check never lifts doubt.
- A take's calibration is the last good check before it, for the cameras and for each performer.
- A move is finished exactly when it has an approved take that is free of doubt, whatever is chosen.
  Its pick is always such a take: the chosen one if that qualifies, or else the best rated, and the
  highest numbered of equals.
- Unless its move is dropped, a choice that's being passed over is named, with the reason, in the text
  that is made for everyone's `list`, for `picks` and for that move's `show`.
- A fault that's found to be shielded by the check before it reaches no take. That the hint is given
  whenever it should be, and names the right check, is only tested.
- The remaining shots are exactly the unfinished moves that haven't been dropped, each once, under
  its cast. No other cast is listed, and they are in order of their earliest departures.
- If failing the next check of the cameras could reopen a move, they're among the checks still worth
  making. So are the markers of anyone whose departure time hasn't come, on the same condition. One
  performer's list promises this only for the moves that are planned for them.
- A performer's own list has their markers if failing their next check could reopen any move, even
  after their departure time. It isn't proved, of either list, that every check on it is needed.

These are proved of the schedule that is worked out, from any starting time:

- A scheduled move starts on a whole minute, no earlier than that time, and gets its own minutes or
  else the usual ones. It lies within one stretch, while its whole planned cast is here, and
  overlaps no other.
- Every move on the list is either scheduled once or reported as not fitting, and no other move is.
- A move is never passed over at a free minute when it could be shot, except for one that's ahead of
  it on the list.

## What is checked on every read

A log that was edited by hand is refused, with exit code 3, and left as it is, if:

- a move's takes aren't numbered 1, 2, 3 and so on, or a take comes after more checks than there are;
- a move's choice isn't one of its takes;
- a cast, a check or an arrival has someone who isn't a performer, spelled exactly as in `departures`;
- a name is blank or has control characters, or two moves or two performers have names that match;
- the cameras were refitted;
- a day in `hours` has no stretch, or a time that isn't later than the last;
- a move's minutes, or the usual ones, aren't from 1 to 600.

## What is only tested

- Reading the command line, matching the spellings of a name, and New Zealand time are only tested.
  The proofs take them as given.
- The printed text is only tested, apart from what is proved above of a choice. On generated days
  with four moves and three performers, every command's answer is compared with an independent
  model's, apart from its spacing. The model replays each day as if every take had been logged on
  time, and every check for the right performer, and it schedules a minute at a time. That covers:
  - the doubt, fallbacks and reshoots that a check reports, and the calibrations that are shown;
  - which shots are on one performer's list, and how many moves wait for each check;
  - the warnings about new names and finished moves;
  - the `chosen` marks, where a passed-over choice is named and that no other is, and that the checks
    still worth making go by the chosen take;
  - the timetable's rows, the time that it starts from, and when the `WON'T FIT` line appears and what
    it counts.
- Loading and saving the log are only tested. A command has to start from all that the file holds, in
  any of its earlier formats, and the file then has to hold what the command did, whole. The tests cut
  the power during each kind of change, and run commands at the same time, including a week of 1,200
  takes through the built program.
- Tests show that a new log is announced by just the run that made it, even if several start at once.
- Speed is tested by scheduling a week of 600 moves through the built program.
- A test runs the examples on this page, and compares their answers with those that are shown.
