# Reviews

## 7 January 2027, of 9cbff61 (after `use`)

**No bug found.** All of this was tried on the built program:

- **Rules.** The 24 given cases, and 4,768 random commands against a model written for this review:
  stand-ins, late takes, corrections, drops, choices and tied departures. `picks`, a `list` and
  `schedule` were compared after each.
- **Input.** Names with macrons, wide or invisible characters, quotes, dashes and bad UTF-8. Odd and
  huge numbers. Both clock changes, fractions of a second, and the years 0 and 9999.
- **The log.** Empty, cut short, hand-edited, another program's, from the previous version, piped in,
  and reached through links. 500 commands at once, 50 starting a log at once, and 150 runs sent a
  kill at a random time. Those lost no take that had been confirmed, and repeated no number.
- **Size.** With 600 moves and 6,000 takes, the slowest command tried took 0.03 s. With 5,000 moves,
  100,000 takes and 3,000 checks, a camera failure that reopened every move took 1.5 s.

### For the owner to decide

README.md or NOTES.md allows each of these, but each could hurt. Worst first. In each, walk starts
out planned for Ana.

1. **A lost choice isn't mentioned** (NOTES.md's open question). `take walk ok`, `cameras pass`,
   `take walk best`, `use walk 2`, `cameras fail` says `falls back to take 1`, like any fallback.
   Neither that, `list`, `show` nor `picks` says that the director's take was lost, so Ana may go
   home without being asked for another. If she does shoot a take 3, `amend-check 2 void` later
   replaces it with take 2, without saying that an old choice is why. Should they name the choice?
2. **Choosing a take can silence a stand-in's marker check.** After `take walk ok`,
   `take walk best Tama`, `cameras pass`, `list Tama` asks for his markers. After `use walk 1` it
   doesn't. He leaves, `markers Ana fail` falls back to his unchecked take, and `list` says only
   `Nothing is left to shoot.` You settled that fallbacks aren't checked, before there was `use`.
3. **A hard link, a copy or a restored backup reuses take numbers.** After `ln retake.json h.json`,
   `take walk best` and `--file h.json take walk ok` are both take 1, with no warning. Deleting the
   checks by hand after `take walk best`, `cameras fail` isn't noticed either, and finishes walk.
4. **The schedule can give up a move that would fit.** With hours 11:00-17:00, a 90-minute walk, and
   a 5-minute haka for Tama, who is here 12:00-12:30, it starts walk at 11:00 and says that haka
   `WON'T FIT`, though Ana stays two more days. That's the rule you asked for, but it invites a drop.
5. **An earlier departure gives no warning.** With hours 11:00-12:00, changing Ana's departure to
   11:02 answers only with the new time. Walk no longer fits, but that answer doesn't say so.
6. **A late take gets today's cast.** After `move walk Tama`, logging Ana's earlier take by
   `take walk best --after 0` records it as Tama's, so `markers Ana fail` misses it. The answers do
   say `with Tama` and `No take has Ana in it.`

You have already settled these, and they still act as noted: a `routine` refit shields earlier
takes that nobody checked; `list Tama` says that nothing is left when his stand-in take needs
reshooting, even if Ana has gone; `list` stops asking for the markers of someone past their departure
time; and a name pasted with an invisible character makes a second performer.

## 7 January 2027, of 6263d4b (a second look at the same code)

**No bug found.** This looked where the review above didn't, on the built program:

- **Failing saves.** 1,356 runs under `strace`, each with an error or a signal at one system call of
  a command. The log was always the whole old one or the whole new one, and the next command worked.
  Also a limit on file size, too few open files, and closed or full output.
- **Sharing.** A stalled save with others waiting, and a log replaced or moved during one. 500 takes
  among 500 reads, by five paths and links to one log, in a release build too. Three earlier
  versions, built from the history. The log keeps its owner and permissions.
- **What a check prints.** On 150 random days, 4,279 checks and corrections named just the takes and
  picks that changed in `show` and `picks`. Once the checks that `list` asked for had passed, failing
  the cameras and everyone's markers changed no pick.
- **Input.** Repeated, misplaced and empty options, 21 other ways to write a time or a date, other
  time zones, and names such as `help` and `cameras`. Logs with repeated keys, CRLF or UTF-16.
- **Size.** 5,000 moves among 200 performers with a year of hours, casts of 30, and one move with
  20,000 takes. The slowest command took 1 s.

### For the owner to decide

These are new, and worst first. In each, walk starts out planned for Ana.

1. **Commands that wait for the log don't keep their order.** With one save held up for 3 s, as on a
   slow disk, I started `cameras pass`, and over a second later `take walk best`. In 6 tries of 10
   the take went before the check, so a later `cameras fail` missed it and walk stayed finished.
   Neither command had answered yet, so either order is fair, but nothing says which was used.
2. **A mistyped pass isn't undone by typing the fail.** After `take walk best`, `cameras pass`,
   `cameras fail`, walk is still finished, and `list` no longer asks for the cameras. The cure is
   `amend-check 1 fail`, but the answer doesn't say that check 1 has shielded every take.
3. **One command in the wrong folder starts a second log.** There, `cameras fail` is refused. But
   changing Ana's departure with `performer` succeeds, with `New performer: ` as the only hint. From
   then on `cameras fail` is accepted there, and `list Ana` says `Nothing is left to shoot with Ana.`
4. **Asking for a day's hours clears them.** `hours 2027-01-13` answers `No stage hours on Wed 13 Jan
   2027.`, which reads like a report. If that was the only day, `list` stops saying `WON'T FIT`. It's
   the rule you asked for, but no command shows the hours, so it's a likely thing to try.
5. **A save that's reported as failed may have worked.** If the last sync fails, `take walk best`
   exits with 3 and `the system reported an error`, though take 1 is saved. Typing it again logs a
   take 2 that was never shot, and makes it the pick. README.md warns of this, but the message doesn't.

Two small things. `Işık` and `IŞIK` are two performers, though README.md says that case never counts
(you asked to keep the matching as it is). And when one correction clears a take and puts another in
doubt, its row can say `falls back to take 2` for a better pick than before. The number is right.
