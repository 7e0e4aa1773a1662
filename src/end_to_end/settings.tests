// `hours`, `minutes` and `arrives`.
import server/scenarios
import ./helpers {
  expect_no_save, expect_refused, expect_wrong_command_line, no_such_time, retake, run_all,
  unknown_anna, unknown_wlak, with_performers, with_stage,
}

test "a day's hours are set, replaced and cleared" with scenarios {
  with_stage(() => {
    expect retake("hours 2099-01-13 11:00 11:45 12:00 13:00")
      == "Stage hours on Tue 13 Jan 2099: 11:00-11:45, 12:00-13:00.\n"
    expect retake("hours 2099-01-13 00:00 23:59")
      == "Stage hours on Tue 13 Jan 2099: 00:00-23:59.\n"
    for _ in 0..2 {
      expect retake("hours 2099-01-13 --clear") == "Cleared the stage hours on Tue 13 Jan 2099.\n"
      expect retake("hours 2099-01-13") == "No stage hours on Tue 13 Jan 2099.\n"
    }
  })
}

test "asking for a day's hours reports them, and leaves the log as it was" with scenarios {
  with_stage(() => {
    _ = retake("hours 2099-01-13 11:00 12:00")
    expect_no_save(() => {
      expect retake("hours 2099-01-13") == "Stage hours on Tue 13 Jan 2099: 11:00-12:00.\n"
      expect retake("hours 2099-01-14") == "No stage hours on Wed 14 Jan 2099.\n"
    })
  })
}

test "only --clear by itself clears a day, and it warns of what then won't fit" with scenarios {
  with_performers(() => {
    run_all(["move haka Tama", "hours 2099-01-13 11:00 12:00", "performer Tama 2099-01-13 12:30"])
    for times in ["11:00", "11:00 12:00"] {
      expect_wrong_command_line("hours 2099-01-13 {times} --clear")
    }

    _ = retake("hours 2099-01-14 11:00 12:00")
    expect retake("hours 2099-01-13 --clear") == """
      Cleared the stage hours on Tue 13 Jan 2099.
      1 move WON'T FIT in the schedule (5 min).

      """
    expect retake("hours 2099-01-14") == "Stage hours on Wed 14 Jan 2099: 11:00-12:00.\n"
    expect retake("hours 2099-01-14 --clear") == "Cleared the stage hours on Wed 14 Jan 2099.\n"
  })
}

test "hours have to pair up, each later than the last, at times that the clocks show"
    with scenarios {
  with_stage(() => {
    _ = retake("hours 2099-01-13 09:00 17:00")
    for times in ["09:00", "09:00 12:00 13:00"] {
      expect_refused("hours 2099-01-13 {times}", "give each stretch a start and an end")
    }

    for times in [
      "09:00 12:00 11:30 17:00",
      "09:00 12:00 12:00 17:00",
      "09:00 09:00",
      "22:00 02:00",
    ] {
      expect_refused("hours 2099-01-13 {times}", "each time has to be later than the last")
    }

    expect_refused("hours 2027-09-26 01:00 02:30", no_such_time)
    expect_wrong_command_line("hours 2099-01-13 09:00 noon")
  })
}

test "a move takes from 1 to 600 minutes, even if it's dropped" with scenarios {
  with_stage(() => {
    _ = retake("drop duel")
    expect retake("minutes 600 Duel") == "duel takes 600 min.\n"
    expect retake("minutes 1") == "The usual move takes 1 min.\n"
    for number in ["0", "601", "-5", "1.5", "99999999999999999999"] {
      for move in ["", "walk"] {
        expect_refused(
          "minutes {number} {move}",
          "a move takes from 1 to 600 whole minutes, not {number}",
        )
      }
    }

    expect_refused("minutes 5 wlak", unknown_wlak)
    expect_wrong_command_line("minutes walk 5")
  })
}

test "a known performer may arrive at any time that the clocks show" with scenarios {
  with_stage(() => {
    expect retake("arrives tama 2099-01-13 11:10") == "Tama arrives Tue 13 Jan 2099 11:10.\n"
    expect retake("arrives Tama 2099-01-15 09:00") == "Tama arrives Thu 15 Jan 2099 09:00.\n"
    expect_refused("arrives Anna 2099-01-13 11:10", unknown_anna)
    expect_refused("arrives Ana 2027-09-26 02:30", no_such_time)
  })
}
