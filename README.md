# retake

Numbers a motion capture stage's takes, remembers the calibration that each was shot under, and
works out which moves need shooting again before each performer leaves.

Build it with `stet build -o tmp/retake`, and put that on your PATH. It keeps its log in
retake.json in the working folder, or in the file that `--file` names. Times are New Zealand's.
Operators who share a log should all name the same file, or a symbolic link to it. A copy or a hard
link becomes a separate log, which gives out the same take numbers.

Only `performer` starts a log. When it does, its answer begins with `Started a new log in
retake.json.`, or the name that `--file` gave. If you didn't expect that, you're in the wrong folder
or have mistyped the name. Delete the new file, or later commands will go on using it.

## A morning on the stage

    retake performer Ana 2027-01-15 17:00     # who is here, and when they leave
    retake performer Tama 2027-01-13 12:30
    retake move walk Ana                      # the moves to shoot, and their casts
    retake move duel Ana Tama
    retake take walk ok                       # walk take 1
    retake cameras pass
    retake take walk best                     # walk take 2
    retake take duel best                     # duel take 1
    retake cameras fail

The last command prints:

    Check 2: the cameras FAILED.
    New takes with the cameras are in doubt until a good check is logged.
      walk  doubt on take 2  falls back to take 1
      duel  doubt on take 1  RESHOOT

    Ana + Tama (Tama leaves Wed 13 Jan 2027 12:30)
      duel  next take 2  RESHOOT: doubt on take 1

    1 move left to shoot in all.

Once the cameras are recalibrated, log `retake cameras pass` and carry on. Before anyone goes home,
`retake list Tama` says what is left for them, and which checks are still worth making.

## Choosing a take

A move's pick is its best rated take that is free of doubt, and the highest numbered of equals. If
the director prefers another, choose it, and leave the ratings as they are:

    retake use walk 1                         # walk is finished, with take 1 (chosen).
    retake use walk                           # clears the choice

The choice stands until you choose again or clear it, even if a better take is logged, or the move
is recast, or dropped and brought back. `picks` marks it `chosen`, and the checks still worth making
go by it.

Only an approved take that is free of doubt can finish a move, so `use` refuses one that's rejected
or in doubt. If the chosen take is rejected or put in doubt later, the move falls back to the pick
that it would have with no choice, or is shot again. The choice is kept, and applies again if a
correction puts that take right. A check's row whose pick is the chosen take ends with `(chosen)`.

While a choice is being passed over, and its move isn't dropped, answers have the line `walk's chosen
take 2 is in doubt.` or `walk's chosen take 2 is rejected.` If it's both, it says rejected. It comes:

- after any line that says that the move is finished, or still to shoot, as in `show` and `take`;
- in `list`, `schedule` and `picks`, after the count and any `WON'T FIT` line, in the order of
  planning. A performer's list has the moves that are planned for them, or whose chosen take they're in;
- in the same place in the answer to a check or its correction, for just the moves in its rows.

Older logs open with nothing chosen. Earlier versions refuse a log while it has a choice in it.

## Will it fit?

Say when the stage can shoot, how long moves take, and who comes late. Each replaces what it set
before. To carry on from the morning above:

    retake hours 2027-01-13 11:00 11:45 12:00 13:00
    retake minutes 10                         # the usual move, all takes included
    retake minutes 30 duel                    # a reshoot needs all of that again
    retake arrives Tama 2027-01-13 11:10
    retake move haka Tama
    retake schedule 2027-01-13 11:40          # with no time, it starts from now

The last command prints:

    Wed 13 Jan 2027 12:00  duel  30 min  Ana + Tama

    These WON'T FIT:
    Tama (leaves Wed 13 Jan 2027 12:30)
      haka  next take 1  not shot yet

    2 moves left to shoot.
    1 move WON'T FIT in the schedule (10 min).

and then any checks that are still worth making.

The schedule follows one rule. The stage shoots one move at a time, in one go. At each free minute,
it starts the first move on the list that can be shot then: its whole planned cast has arrived, and
it will end within that stretch and by their first departure. If no move can start, it waits. It
doesn't search for a better order, so a move that won't fit might if you shot in another. Nor does it
allow any time for recalibrating. Minutes are real ones when the clocks change.

Once any day has stage hours, `list`, `schedule`, and any check or correction that counts the moves
left, add the `WON'T FIT` line after that count if some won't. `list Tama` counts only his moves, in
everyone's schedule. `performer`, `arrives`, `minutes`, and `hours` when it sets or clears a day, end
with the line that `list` would then print. Without stage hours there's no warning, and `schedule` is
refused.

A log from before there was a schedule opens as it is. But once this version has saved it, earlier
ones refuse it, so operators who share a log should update together.

## Logging late

Doubt and calibrations go by each take's place among the checks, so log things in the order in which
they happen. If you missed a take, look up the last check before it with `retake checks`:

    retake take walk best --after 1           # shot after check 1, and before check 2
    retake amend walk 3 best --after 0        # no, it was shot before the first check

A void check counts as a place too. A late take gets its move's next number, and shows the time when
it was logged. Name its cast if the move has been recast since.

Checks can't be moved or inserted, so one that's logged late goes at the end. Move each take that
was really shot after it, giving its rating again. Say that Ana's slipped markers were refitted
between walk's takes 1 and 2, and you only log that after take 2:

    retake refit Ana slipped                  # check 1, which puts both takes in doubt
    retake amend walk 2 best --after 1        # take 2 is sound again

If you've already logged checks that really came after the late one, void those first. Log the late
one, and then those again, in their true order. Then move every take that was shot after the late
one, by the new check numbers.

## Mistyping a check

A mistyped check can't be told from a true one. So `cameras pass` shields the takes before it, even
if you meant `fail` and type that straight afterwards. Correct the check itself:

    retake amend-check 1 fail

When `cameras`, `markers` or `refit` logs a fault, it looks at that equipment's previous check,
ignoring void ones. If that's a pass or a routine refit, with some take that used the equipment
before it and none after, the answer ends with:

    This doesn't reach takes before check 1. If that check was wrong, use amend-check.

Takes of any rating count, even of dropped moves. Once a take with that equipment has followed the
mistyped check, there's no such hint.

## Naming the wrong person

If you logged a marker check or a refit for the wrong performer, give it to the right one:

    retake amend-check 4 fail Ana             # check 4 was of Ana's markers, and they failed

It keeps its number, place and time, and acts as if it had always been hers. The answer says which
takes that put in doubt, and which it cleared.

Names match whatever their case and surrounding spaces, but near spellings aren't guessed at. Anna
is a different person from Ana, and so is an Ana that was pasted with an invisible character. No
command removes or renames a performer. So watch for these:

- The answer begins with `New performer: ` or `New move: ` whenever one was added.
- `markers Anna fail` and `refit Anna slipped` end with `No take has Anna in it.` if no take of any
  move has her, dropped or not. The check is still logged, so give it to Ana if it was hers.

## Commands

| Command | What it does |
|-|-|
| `performer NAME DATE TIME` | Adds a performer, or changes when they leave. |
| `move NAME PERFORMER...` | Adds a move, changes its cast, or brings back a dropped one. A finished move stays finished, and the answer says so. |
| `drop MOVE` | Takes a move off the list. |
| `take MOVE RATING [PERFORMER...] [--after N]` | Logs a take as `best`, `ok` or `reject`, and numbers it. Name the cast if it isn't the planned one. It comes after every check, or just after check N. |
| `cameras RESULT` | Logs a camera check as `pass` or `fail`. |
| `markers PERFORMER RESULT` | Logs a check of one performer's markers as `pass` or `fail`. |
| `refit PERFORMER REASON` | Logs a marker refit as `routine` or `slipped`. Both count as a good check from then on, and `slipped` also as a failed one for the takes before it. |
| `amend MOVE NUMBER RATING [PERFORMER...] [--after N]` | Corrects a take's rating, and its cast or its place if you give one. |
| `amend-check NUMBER RESULT [PERFORMER]` | Corrects a check to `pass`, `fail`, `routine`, `slipped` or `void`. Name a performer to give them a marker check or a refit. |
| `use MOVE [NUMBER]` | Chooses the take to use for a move, which has to be approved and free of doubt. With no number, it clears the choice. |
| `hours DATE [FROM TO]...` | Sets that day's stretches of stage time, in order. With no times, it only prints them. |
| `hours DATE --clear` | Clears that day's stage hours, if it has any. It takes no times. |
| `minutes N [MOVE]` | Sets how long a move takes to shoot, all takes included, from 1 to 600. With no move, it sets that for every move without its own, which starts as 5. |
| `arrives NAME DATE TIME` | Sets when a performer arrives. Anyone without an arrival is here from the start. |
| `list [PERFORMER]` | Prints the remaining shots, grouped by cast, earliest departure first. |
| `schedule [DATE TIME]` | Prints a timetable for the remaining shots, and those that won't fit, from now or as if it were the given time. |
| `show MOVE` | Prints a move's takes, with their calibrations and any doubt. |
| `picks` | Prints the take to use for each finished move: the chosen one if it's approved and free of doubt, or else the best rated that is, and the highest numbered of equals. |
| `checks` | Prints every check and refit, with its number. |

It exits with 1 if it refuses a command, 2 for a wrong command line, 3 if the log can't be read or
saved, and 4 if the command was carried out but its answer couldn't be printed. After a 3 from a
failing disk, look at `show` or `checks` before you log the same thing again.

## What is proved

The proofs cover what a command does to the log once it's loaded, and what is worked out from it.
Loading and saving the right contents, and printing the right answer, are only tested (see "What is
only tested"). The proofs don't rule out a crash.

What a command does to the log:

- A take is logged for the move that was named, with the rating given, and with the cast that was
  named or else the planned one. Its place is just after the check that `--after` names, or else
  after every check so far. Its number is higher than every earlier one in its move.
- `cameras`, `markers` and `refit` each add one check at the end, with the equipment and the finding
  that they were given.
- No command removes or renumbers a take or a check, changes the time when it was logged, or moves a
  check. Only `amend` changes a take's rating or cast, and only with `--after` does it change its
  place. Only `amend-check` changes a finding, or whose markers were checked. Each changes just the
  one that was named, to what was given.
- `performer`, `move` and `drop` change only the performer or the move that they name. No command
  gives two moves, or two performers, the same name.
- `hours`, `minutes` and `arrives` each replace just the setting that they name, with what was given.
  They change no take, check, cast or departure, and no other command changes a setting. A day
  that has stage hours is left with none only by `hours --clear` for that day.
- `use` sets or clears just the choice of the move that it names, and a take that it accepts becomes
  that move's pick. It changes no take, no check and no other move's pick. No other command changes
  a choice, and a new move has none.
- A refused command (exit code 1) changes nothing. A command is refused exactly when it:
  - needs a performer, move, take or check that isn't in the log;
  - plans a move with no cast, or names a dropped move in `take` or `use`;
  - chooses a take that's rejected or in doubt;
  - corrects a camera check to a refit, or gives it to a performer;
  - gives an impossible time, hours that don't pair up in order, or minutes that aren't a whole
    number from 1 to 600;
  - or asks for a schedule with no stage hours.
- Hours, minutes and arrivals never stop anything from being logged.
- A change is answered only after its save has succeeded, and a command that only prints never writes.
  That includes asking for a day's hours.

What is worked out from the log. It goes by each take's place among the checks, however late the
take was logged or amended. A good check is a pass, or either kind of refit:

- A take is in doubt exactly when a fault was found in the cameras, or in the markers of someone in
  that take, with no good check of the same equipment between the take and the fault. Logging
  another check never lifts doubt.
- A take's calibration is the last good check before it, for the cameras and for each performer.
- A move is finished exactly when it has an approved take that is free of doubt, whatever is chosen.
  Its pick is always such a take: the chosen one if that qualifies, or else the best rated, and the
  highest numbered of equals.
- Unless its move is dropped, a choice that's being passed over is named, with the reason, in the text
  that is made for everyone's `list`, for `picks` and for that move's `show`.
- A fault that's found to be shielded by the check before it reaches no take. That the hint is given
  whenever it should be, and names the right check, is only tested.
- The remaining shots are exactly the unfinished moves that haven't been dropped, each once, under
  its cast. No other cast is listed, and they are in order of their earliest departures.
- If failing the next check of the cameras could reopen a move, they're among the checks still worth
  making. So are the markers of anyone whose departure time hasn't come, on the same condition. One
  performer's list promises this only for the moves that are planned for them.
- A performer's own list has their markers if failing their next check could reopen any move, even
  after their departure time. It isn't proved, of either list, that every check on it is needed.

The schedule that is worked out, from any starting time:

- A scheduled move starts on a whole minute, no earlier than that time, and gets its own minutes or
  else the usual ones. It lies within one stretch, while its whole planned cast is here, and
  overlaps no other.
- Every move on the list is either scheduled once or reported as not fitting, and no other move is.
- A move is never passed over at a free minute when it could be shot, except for one that's ahead of
  it on the list.

## What is checked on every read

A log that was edited by hand is refused, with exit code 3, and left as it is, if:

- a move's takes aren't numbered 1, 2, 3 and so on, or a take comes after more checks than there are;
- a move's choice isn't one of its takes;
- a cast, a check or an arrival has someone who isn't a performer, spelled exactly as in `departures`;
- a name is blank or has control characters, or two moves or two performers have names that match;
- the cameras were refitted;
- a day in `hours` has no stretch, or a time that isn't later than the last;
- a move's minutes, or the usual ones, aren't from 1 to 600.

An edit that leaves the log consistent, such as a changed rating or a deleted last take, can't be
noticed, and a deleted take's number is given out again. Never delete a check from the file, since
later takes would then fall among the wrong checks. Use `amend-check NUMBER void`.

## What is only tested

- **Reading the command line,** which spellings of a name match, and New Zealand time. The proofs
  take these as given.
- **The printed text,** apart from what is proved above of a choice. That includes the doubt,
  fallbacks and reshoots that a check reports, which shots are on one performer's list, the
  calibrations shown, how many moves wait for each check, and the warnings about new names and
  finished moves. It also includes the `chosen` marks, where a passed-over choice is named and that
  no other is, that the checks still worth making go by the chosen take, the timetable's rows, the
  time that it starts from, and when the `WON'T FIT` line appears and what it counts. On generated
  days with four moves and three performers, every command's answer is compared with an independent
  model's, apart from its spacing. The model replays each day as if every take had been logged on
  time, and every check for the right performer, and it schedules a minute at a time.
- **That a new log is announced** by just the run that made it, even if several start at once.
- **Speed.** A week of 600 moves is scheduled through the built program.
- **Loading and saving the log:** that a command starts from all that the file holds, and that the
  file then holds what the command did, whole, even after a power cut or when two operators log at
  once. The tests cut the power during each kind of change, and run commands at the same time,
  including a week of 1,200 takes through the built program.
