// `performer`, `move` and `drop`, and how names match.
import server/scenarios
import ./helpers {
  expect_refused, expect_wrong_command_line, no_such_time, retake, run_all, unknown_anna,
  with_stage,
}

test "names match in any case, and keep their first spelling" with scenarios {
  with_stage(() => {
    expect retake("performer ' Māui ' 2099-01-15 09:00")
      == "New performer: Māui leaves Thu 15 Jan 2099 09:00.\n"
    expect retake("performer MĀUI 2099-01-15 10:00") == "Māui leaves Thu 15 Jan 2099 10:00.\n"
    expect retake("move WALK māui ana ANA") == "walk is planned for Ana + Māui.\n"
  })
}

test "a bad cast, name or time is refused" with scenarios {
  with_stage(() => {
    expect_refused("move run Anna", unknown_anna)
    expect_refused("move run", "name at least one performer")
    expect_refused("performer Ana 2027-09-26 02:30", no_such_time)
    expect_wrong_command_line("move ' ' Ana")
    expect_wrong_command_line("performer Ana 2027-02-30 10:00")
  })
}

test "a misspelled name is announced as new, and so is a fault that reaches no take"
    with scenarios {
  with_stage(() => {
    _ = retake("take duel best")
    expect retake("performer Anna 2099-01-14 09:00")
      == "New performer: Anna leaves Wed 14 Jan 2099 09:00.\n"
    expect retake("markers Anna fail") == """
      Check 1: Anna's markers FAILED.
      New takes with Anna's markers are in doubt until a good check is logged.
      No take has Anna in it.

      """
    expect retake("refit anna slipped")
      == "Check 2: Anna's markers had SLIPPED, and were refitted.\nNo take has Anna in it.\n"
    expect retake("move wlak Ana") == "New move: wlak is planned for Ana.\n"
  })
}

test "planning a move again doesn't start its numbers again" with scenarios {
  with_stage(() => {
    run_all(["take walk reject", "move walk Tama"])
    expect retake("take walk reject").starts_with("walk take 2: reject, with Tama.")
  })
}

test "planning a move that's finished says so, since it won't be on anyone's list" with scenarios {
  with_stage(() => {
    run_all(["cameras pass", "take walk ok", "take walk best --after 0"])
    expect retake("move walk Tama") == "walk is planned for Tama.\nwalk is finished, with take 2.\n"
    _ = retake("drop walk")
    expect retake("move walk Ana") == "walk is planned for Ana.\nwalk is finished, with take 2.\n"
  })
}

test "a dropped move leaves the lists, and keeps its take numbers" with scenarios {
  with_stage(() => {
    _ = retake("take walk ok")
    expect retake("drop walk") == "walk is dropped.\n"
    expect retake("picks") == "0 moves finished.\n"
    expect not retake("refit Ana slipped").contains("walk")
    expect not retake("list").contains("walk")
    expect_refused("take walk ok", "walk was dropped. Bring it back with `retake move`")
    _ = retake("move walk Ana")
    expect retake("take walk ok").starts_with("walk take 2")
  })
}

test "a dropped move isn't new when it comes back, and its takes still count" with scenarios {
  with_stage(() => {
    run_all(["take walk reject Tama", "drop walk"])
    expect retake("refit Tama slipped")
      == "Check 1: Tama's markers had SLIPPED, and were refitted.\n"
    expect retake("move ' WALK ' Ana") == "walk is planned for Ana.\n"
  })
}
