// `schedule`, and the WON'T FIT line in other answers.
import server/scenarios
import ./helpers {
  expect_no_save, expect_refused, expect_wrong_command_line, no_such_time, retake, run_all,
  with_performers, with_stage, with_tight_day,
}

test "the schedule starts the first move on the list that can be shot" with scenarios {
  with_tight_day(() => {
    expect_no_save(() => {
      expect retake("schedule") == """
        Tue 13 Jan 2099 11:00  walk  10 min  Ana
        Tue 13 Jan 2099 11:10  duel  30 min  Ana + Tama
        Tue 13 Jan 2099 12:00  fall  10 min  Tama
        Tue 13 Jan 2099 12:10  idle  10 min  Ana
        Tue 13 Jan 2099 12:20  jump  10 min  Ana

        5 moves left to shoot.

        Check these before anyone leaves, since a fault could still reopen finished moves:
          the cameras     3 moves
          Tama's markers  3 moves

        """
    })
  })
}

test "the schedule needs stage hours, and a whole time that the clocks show" with scenarios {
  with_stage(() => {
    _ = retake("hours 2099-01-13 09:00 17:00")
    expect_refused("schedule 2027-09-26 02:30", no_such_time)
    expect_wrong_command_line("schedule 2099-01-13")
    _ = retake("hours 2099-01-13 --clear")
    expect_refused("schedule", "no day has stage hours. Set them with `retake hours`")
  })
}

test "a move keeps its time when it's recast or dropped, and a new departure keeps the arrival"
    with scenarios {
  with_tight_day(() => {
    run_all(["drop duel", "move duel Tama", "performer Tama 2099-01-13 12:45"])
    expect retake("schedule").contains("Tue 13 Jan 2099 11:10  duel  30 min  Tama\n")
  })
}

test "a failed check says that its reshoots won't fit, and the schedule says which" with scenarios {
  with_tight_day(() => {
    expect retake("refit Tama slipped") == """
      Check 1: Tama's markers had SLIPPED, and were refitted.
        run   doubt on take 1  RESHOOT
        skip  doubt on take 1  RESHOOT
        hop   doubt on take 1  RESHOOT

      Tama (leaves Tue 13 Jan 2099 12:30)
        run   next take 2  RESHOOT: doubt on take 1
        skip  next take 2  RESHOOT: doubt on take 1
        hop   next take 2  RESHOOT: doubt on take 1

      8 moves left to shoot in all.
      1 move WON'T FIT in the schedule (10 min).

      """
    expect retake("schedule 2099-01-13 11:20") == """
      Tue 13 Jan 2099 11:20  fall  10 min  Tama
      Tue 13 Jan 2099 11:30  run   10 min  Tama
      Tue 13 Jan 2099 12:00  duel  30 min  Ana + Tama
      Tue 13 Jan 2099 12:30  walk  10 min  Ana
      Tue 13 Jan 2099 12:40  idle  10 min  Ana
      Tue 13 Jan 2099 12:50  jump  10 min  Ana

      These WON'T FIT:
      Tama (leaves Tue 13 Jan 2099 12:30)
        skip  next take 2  RESHOOT: doubt on take 1
        hop   next take 2  RESHOOT: doubt on take 1

      8 moves left to shoot.
      2 moves WON'T FIT in the schedule (20 min).

      """
  })
}

test "a performer's list warns of their own moves, until they stay longer or one is dropped"
    with scenarios {
  remedy = each("performer Tama 2099-01-13 12:40", "drop fall", "hours 2099-01-13 --clear")
  with_tight_day(() => {
    _ = retake("refit Tama slipped")
    expect retake("list Tama")
      .ends_with("5 moves left to shoot with Tama.\n1 move WON'T FIT in the schedule (10 min).\n")
    expect retake("list Ana").ends_with("4 moves left to shoot with Ana.\n")
    _ = retake(remedy)
    expect not retake("list").contains("WON'T FIT")
  })
}

test "an earlier departure says that a move no longer fits" with scenarios {
  with_performers(() => {
    run_all(["move haka Tama", "hours 2099-01-13 11:00 12:00"])
    expect retake("performer Tama 2099-01-13 11:02")
      == "Tama leaves Tue 13 Jan 2099 11:02.\n1 move WON'T FIT in the schedule (5 min).\n"
    expect retake("performer Tama 2099-01-13 11:05") == "Tama leaves Tue 13 Jan 2099 11:05.\n"
  })
}

test "once the hours have passed nothing fits, and takes can still be logged" with scenarios {
  with_stage(() => {
    run_all(["hours 1960-01-01 09:00 17:00", "drop duel", "take haka ok"])
    expect retake("schedule 2099-01-16 17:00") == """
      These WON'T FIT:
      Ana (ALREADY LEFT Fri 16 Jan 2099 17:00)
        walk  next take 1  not shot yet

      1 move left to shoot.
      1 move WON'T FIT in the schedule (5 min).

      Check these before anyone leaves, since a fault could still reopen finished moves:
        the cameras  1 move

      """
    run_all(["take walk ok", "cameras pass"])
    expect retake("schedule 2099-01-16 17:00") == "Nothing is left to shoot.\n"
    expect retake("amend-check 1 fail")
      .ends_with("2 moves left to shoot in all.\n2 moves WON'T FIT in the schedule (10 min).\n")
  })
}
