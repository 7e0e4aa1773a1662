// These tests run the real main on a simulated machine.
import server/scenarios { move_clock }
import /src/stage_time
import ./end_to_end/helpers {
  expect_refused, expect_wrong_command_line, no_such_time, retake, run_all, unknown_anna,
  unknown_wlak, with_performers, with_stage, without_times,
}

test "names match in any case, and keep their first spelling" with scenarios {
  with_stage(() => {
    expect retake("performer ' Māui ' 2099-01-15 09:00")
      == "New performer: Māui leaves Thu 15 Jan 2099 09:00.\n"
    expect retake("performer MĀUI 2099-01-15 10:00") == "Māui leaves Thu 15 Jan 2099 10:00.\n"
    expect retake("move WALK māui ana ANA") == "walk is planned for Ana + Māui.\n"
  })
}

test "a bad cast, name or time is refused" with scenarios {
  with_stage(() => {
    expect_refused("move run Anna", unknown_anna)
    expect_refused("move run", "name at least one performer")
    expect_refused("performer Ana 2027-09-26 02:30", no_such_time)
    expect_wrong_command_line("move ' ' Ana")
    expect_wrong_command_line("performer Ana 2027-02-30 10:00")
  })
}

test "each move numbers its own takes, and an approved one finishes it" with scenarios {
  with_stage(() => {
    expect retake("take walk reject") == "walk take 1: reject, with Ana.\nwalk is still to shoot.\n"
    expect retake("take duel ok")
      == "duel take 1: ok, with Ana + Tama.\nduel is finished, with take 1.\n"
    expect retake("take WALK best")
      == "walk take 2: best, with Ana.\nwalk is finished, with take 2.\n"
    expect retake("take walk ok tama")
      == "walk take 3: ok, with Tama (planned for Ana).\nwalk is finished, with take 2.\n"
  })
}

test "planning a move again doesn't start its numbers again" with scenarios {
  with_stage(() => {
    run_all(["take walk reject", "move walk Tama"])
    expect retake("take walk reject").starts_with("walk take 2: reject, with Tama.")
  })
}

test "a take with a misspelled move, performer or rating is refused" with scenarios {
  with_stage(() => {
    expect_refused("take wlak ok", unknown_wlak)
    expect_refused("take walk ok Anna", unknown_anna)
    expect_wrong_command_line("take walk great")
  })
}

// Gives walk an acceptable take before a good camera check, and every move a take after it.
fn shoot_morning() {
  _ = retake("take walk ok")
  expect retake("cameras pass") == "Check 1: the cameras passed.\n"
  run_all(["take walk best", "take haka best", "take duel ok", "take duel reject"])
}

test "a camera fault falls back where it can, and calls for reshoots where it can't"
    with scenarios {
  with_stage(() => {
    shoot_morning()
    expect retake("cameras fail") == """
      Check 2: the cameras FAILED.
      New takes with the cameras are in doubt until a good check is logged.
        walk  doubt on take 2      falls back to take 1
        haka  doubt on take 1      RESHOOT
        duel  doubt on takes 1, 2  RESHOOT

      Ana + Tama (Tama leaves Wed 14 Jan 2099 12:30)
        duel  next take 3  RESHOOT: doubt on take 1

      Tama (leaves Wed 14 Jan 2099 12:30)
        haka  next take 2  RESHOOT: doubt on take 1

      2 moves left to shoot in all.

      """
  })
}

test "slipped markers affect only that performer, and the refit mends them" with scenarios {
  with_stage(() => {
    shoot_morning()
    expect retake("refit ana slipped") == """
      Check 2: Ana's markers had SLIPPED, and were refitted.
        walk  doubt on takes 1, 2  RESHOOT
        duel  doubt on takes 1, 2  RESHOOT

      Ana + Tama (Tama leaves Wed 14 Jan 2099 12:30)
        duel  next take 3  RESHOOT: doubt on take 1

      Ana (leaves Fri 16 Jan 2099 17:00)
        walk  next take 3  RESHOOT: doubt on takes 1, 2

      2 moves left to shoot in all.

      """
    expect retake("take walk ok").ends_with("walk is finished, with take 3.\n")
  })
}

test "a take on faulty equipment finishes nothing, even once the fault is mended" with scenarios {
  with_stage(() => {
    _ = retake("markers Ana fail")
    expect retake("take walk best") == """
      walk take 1: best, with Ana.
      It's in doubt, by check 1: Ana's markers FAILED.
      walk is still to shoot.

      """
    expect retake("refit Ana routine") == "Check 2: Ana's markers were refitted.\n"
    expect retake("list Ana").contains("walk  next take 2  RESHOOT: doubt on take 1")
  })
}

test "a check needs a known performer, and a refit needs its reason" with scenarios {
  with_stage(() => {
    expect_refused("markers Anna fail", unknown_anna)
    expect_wrong_command_line("refit Ana")
  })
}

test "takes remember their calibrations" with scenarios {
  with_stage(() => {
    expect retake("checks") == "No checks have been logged.\n"
    shoot_morning()
    run_all(["refit Ana routine", "take walk best", "markers Ana fail"])
    expect without_times(retake("show walk")) == """
      take 1  ok    TIME  cameras unchecked, Ana unchecked
      take 2  best  TIME  cameras #1, Ana unchecked
      take 3  best  TIME  cameras #1, Ana #2                in doubt, by check 3
      walk is finished, with take 2.

      """
    expect retake("picks") == """
      walk  take 2  best  cameras #1, Ana unchecked
      haka  take 1  best  cameras #1, Tama unchecked
      duel  take 1  ok    cameras #1, Ana unchecked, Tama unchecked
      3 moves finished.

      """
    expect without_times(retake("checks")) == """
      #1  TIME  the cameras passed
      #2  TIME  Ana's markers were refitted
      #3  TIME  Ana's markers FAILED

      """
  })
}

test "a director's second thoughts reopen a move" with scenarios {
  with_stage(() => {
    _ = retake("take walk best Tama")
    expect retake("amend walk 1 reject")
      == "walk take 1: reject, with Tama (planned for Ana).\nwalk is still to shoot.\n"
    expect retake("list Ana").contains("walk  next take 2  no approved take")
    expect_refused("amend walk 0 ok", "walk has no take 0")
    expect_refused("amend walk 2 ok", "walk has no take 2")
  })
}

test "a take with a corrected cast answers to that cast's checks at the time" with scenarios {
  with_stage(() => {
    run_all(["take walk ok", "refit Tama slipped"])
    expect retake("amend walk 1 ok Tama").ends_with("walk is still to shoot.\n")
  })
}

test "a dropped move leaves the lists, and keeps its take numbers" with scenarios {
  with_stage(() => {
    _ = retake("take walk ok")
    expect retake("drop walk") == "walk is dropped.\n"
    expect retake("picks") == "0 moves finished.\n"
    expect not retake("refit Ana slipped").contains("walk")
    expect not retake("list").contains("walk")
    expect_refused("take walk ok", "walk was dropped. Bring it back with `retake move`")
    _ = retake("move walk Ana")
    expect retake("take walk ok").starts_with("walk take 2")
  })
}

test "voiding a mistaken failure clears its takes" with scenarios {
  with_stage(() => {
    shoot_morning()
    _ = retake("cameras fail")
    expect retake("amend-check 2 void") == """
      Check 2: void (it was for the cameras).
        walk  take 2 cleared      now uses take 2
        haka  take 1 cleared      now uses take 1
        duel  takes 1, 2 cleared  now uses take 1

      Nothing is left to shoot.

      """
  })
}

test "a pass that should have been a failure casts doubt from where it was logged" with scenarios {
  with_stage(() => {
    run_all(["take walk ok", "cameras pass", "cameras pass", "take haka ok"])
    expect retake("amend-check 1 fail")
      .starts_with("Check 1: the cameras FAILED.\n  walk  doubt on take 1  RESHOOT\n\n")
    expect_refused("amend-check 0 void", "there's no check 0")
    expect_refused("amend-check 3 void", "there's no check 3")
    expect_refused("amend-check 1 slipped", "only markers can be refitted")
  })
}

// The cameras failed and were mended yesterday, and then Ana shot an acceptable walk.
fn with_mended_cameras(scene: fn()) {
  with_stage(() => {
    run_all(["cameras pass", "cameras fail", "cameras pass", "take walk ok"])
    move_clock(24h)
    scene()
  })
}

test "a take that's logged late is in doubt by a fault that has since been mended" with scenarios {
  with_mended_cameras(() => {
    expect retake("take walk best --after 1") == """
      walk take 2: best, with Ana.
      It's in doubt, by check 2: the cameras FAILED.
      walk is finished, with take 1.

      """
    expect without_times(retake("show walk"))
      .contains("take 2  best  TIME  cameras #1, Ana unchecked  in doubt, by check 2\n")
  })
}

test "amending a take moves it only if its place is given" with scenarios {
  with_mended_cameras(() => {
    _ = retake("take walk ok --after 1")
    expect retake("amend walk 2 best").contains("It's in doubt, by check 2")
    expect retake("amend walk 2 best --after 0")
      == "walk take 2: best, with Ana.\nwalk is finished, with take 2.\n"
  })
}

test "a take's place is 0 or the number of a check, even a void one" with scenarios {
  with_mended_cameras(() => {
    for number in ["4", "-1", "1.5", "99999999999999999999"] {
      expect_refused("take walk best --after {number}", "there's no check {number}")
      expect_refused("amend walk 1 best Tama --after {number}", "there's no check {number}")
    }

    expect_wrong_command_line("take walk best --after two")
    run_all(["amend-check 1 void", "take walk best --after 1", "take walk best --after 3"])
    expect without_times(retake("show walk")).ends_with("""
      take 2  best  TIME  cameras unchecked, Ana unchecked  in doubt, by check 2
      take 3  best  TIME  cameras #3, Ana unchecked
      walk is finished, with take 3.

      """)
  })
}

// These two follow README.md's advice.
test "takes can be put right around a check that was logged late" with scenarios {
  with_stage(() => {
    run_all(["take walk ok", "take walk best", "refit Ana slipped"])
    expect retake("amend walk 2 best --after 1").ends_with("walk is finished, with take 2.\n")
  })
}

test "checks that were logged out of order can be voided and logged again" with scenarios {
  with_stage(() => {
    // The cameras really failed after walk, and passed before haka.
    run_all([
      "take walk ok", "cameras pass", "take haka ok", "amend-check 1 void", "cameras fail",
      "cameras pass",
    ])
    expect retake("amend haka 1 ok --after 3").ends_with("haka is finished, with take 1.\n")
    expect retake("list Ana").contains("walk  next take 2  RESHOOT: doubt on take 1")
  })
}

test "a check that's given to the right performer reaches their takes, and clears the other's"
    with scenarios {
  with_performers(() => {
    run_all(["move walk Ana", "move run Tama", "take walk best", "take run best"])
    run_all(["markers Tama fail", "markers Ana pass", "cameras pass"])
    logged = stage_time.show(Clock.now())
    move_clock(24h)
    expect retake("amend-check 1 fail ana") == """
      Check 1: Ana's markers FAILED.
        walk  doubt on take 1  RESHOOT
        run   take 1 cleared   now uses take 1

      Ana (leaves Fri 16 Jan 2099 17:00)
        walk  next take 2  RESHOOT: doubt on take 1

      1 move left to shoot in all.

      """
    expect retake("checks") == """
      #1  {logged}  Ana's markers FAILED
      #2  {logged}  Ana's markers passed
      #3  {logged}  the cameras passed

      """
  })
}

test "a check is given to nobody if it's of the cameras, or the name is unknown" with scenarios {
  with_performers(() => {
    run_all(["markers Tama fail", "cameras pass"])
    expect_refused("amend-check 2 fail Ana", "a camera check can't be given to a performer")
    expect_refused("amend-check 1 pass Anna", unknown_anna)
  })
}

test "a misspelled name is announced as new, and so is a fault that reaches no take"
    with scenarios {
  with_stage(() => {
    _ = retake("take duel best")
    expect retake("performer Anna 2099-01-14 09:00")
      == "New performer: Anna leaves Wed 14 Jan 2099 09:00.\n"
    expect retake("markers Anna fail") == """
      Check 1: Anna's markers FAILED.
      New takes with Anna's markers are in doubt until a good check is logged.
      No take has Anna in it.

      """
    expect retake("refit anna slipped")
      == "Check 2: Anna's markers had SLIPPED, and were refitted.\nNo take has Anna in it.\n"
    expect retake("move wlak Ana") == "New move: wlak is planned for Ana.\n"
  })
}

test "a dropped move isn't new when it comes back, and its takes still count" with scenarios {
  with_stage(() => {
    run_all(["take walk reject Tama", "drop walk"])
    expect retake("refit Tama slipped")
      == "Check 1: Tama's markers had SLIPPED, and were refitted.\n"
    expect retake("move ' WALK ' Ana") == "walk is planned for Ana.\n"
  })
}

test "planning a move that's finished says so, since it won't be on anyone's list" with scenarios {
  with_stage(() => {
    run_all(["cameras pass", "take walk ok", "take walk best --after 0"])
    expect retake("move walk Tama") == "walk is planned for Tama.\nwalk is finished, with take 2.\n"
    _ = retake("drop walk")
    expect retake("move walk Ana") == "walk is planned for Ana.\nwalk is finished, with take 2.\n"
  })
}

test "a fault that follows a pass, with no take between, says which check shields the takes"
    with scenarios {
  with_stage(() => {
    run_all(["take walk best", "cameras pass", "markers Ana pass"])
    expect retake("cameras fail") == """
      Check 3: the cameras FAILED.
      New takes with the cameras are in doubt until a good check is logged.
      This doesn't reach takes before check 1. If that check was wrong, use amend-check.

      """
    expect retake("amend-check 1 fail").contains("walk  doubt on take 1  RESHOOT")
  })
}

test "a routine refit shields a dropped move's rejected take too, past a void check"
    with scenarios {
  with_stage(() => {
    run_all([
      "take walk reject", "drop walk", "refit Ana routine", "take haka ok", "markers Ana pass",
      "amend-check 2 void",
    ])
    expect retake("refit Ana slipped") == """
      Check 3: Ana's markers had SLIPPED, and were refitted.
      This doesn't reach takes before check 1. If that check was wrong, use amend-check.

      """
    expect retake("refit Ana slipped") == "Check 4: Ana's markers had SLIPPED, and were refitted.\n"
  })
}
