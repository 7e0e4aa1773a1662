// Checks and refits: the doubt that they cast, the hint about a mistyped one, and `amend-check`.
import server/scenarios { move_clock }
import /src/stage_time
import ./helpers {
  expect_refused, expect_wrong_command_line, retake, run_all, unknown_anna, with_performers,
  with_stage, without_times,
}

// Gives walk an acceptable take before a good camera check, and every move a take after it.
fn shoot_morning() {
  _ = retake("take walk ok")
  expect retake("cameras pass") == "Check 1: the cameras passed.\n"
  run_all(["take walk best", "take haka best", "take duel ok", "take duel reject"])
}

test "a camera fault falls back where it can, and calls for reshoots where it can't"
    with scenarios {
  with_stage(() => {
    shoot_morning()
    expect retake("cameras fail") == """
      Check 2: the cameras FAILED.
      New takes with the cameras are in doubt until a good check is logged.
        walk  doubt on take 2      falls back to take 1
        haka  doubt on take 1      RESHOOT
        duel  doubt on takes 1, 2  RESHOOT

      Ana + Tama (Tama leaves Wed 14 Jan 2099 12:30)
        duel  next take 3  RESHOOT: doubt on take 1

      Tama (leaves Wed 14 Jan 2099 12:30)
        haka  next take 2  RESHOOT: doubt on take 1

      2 moves left to shoot in all.

      """
  })
}

test "slipped markers affect only that performer, and the refit mends them" with scenarios {
  with_stage(() => {
    shoot_morning()
    expect retake("refit ana slipped") == """
      Check 2: Ana's markers had SLIPPED, and were refitted.
        walk  doubt on takes 1, 2  RESHOOT
        duel  doubt on takes 1, 2  RESHOOT

      Ana + Tama (Tama leaves Wed 14 Jan 2099 12:30)
        duel  next take 3  RESHOOT: doubt on take 1

      Ana (leaves Fri 16 Jan 2099 17:00)
        walk  next take 3  RESHOOT: doubt on takes 1, 2

      2 moves left to shoot in all.

      """
    expect retake("take walk ok").ends_with("walk is finished, with take 3.\n")
  })
}

test "a take on faulty equipment finishes nothing, even once the fault is mended" with scenarios {
  with_stage(() => {
    _ = retake("markers Ana fail")
    expect retake("take walk best") == """
      walk take 1: best, with Ana.
      It's in doubt, by check 1: Ana's markers FAILED.
      walk is still to shoot.

      """
    expect retake("refit Ana routine") == "Check 2: Ana's markers were refitted.\n"
    expect retake("list Ana").contains("walk  next take 2  RESHOOT: doubt on take 1")
  })
}

test "a check needs a known performer, and a refit needs its reason" with scenarios {
  with_stage(() => {
    expect_refused("markers Anna fail", unknown_anna)
    expect_wrong_command_line("refit Ana")
  })
}

test "takes remember their calibrations" with scenarios {
  with_stage(() => {
    expect retake("checks") == "No checks have been logged.\n"
    shoot_morning()
    run_all(["refit Ana routine", "take walk best", "markers Ana fail"])
    expect without_times(retake("show walk")) == """
      take 1  ok    TIME  cameras unchecked, Ana unchecked
      take 2  best  TIME  cameras #1, Ana unchecked
      take 3  best  TIME  cameras #1, Ana #2                in doubt, by check 3
      walk is finished, with take 2.

      """
    expect retake("picks") == """
      walk  take 2  best  cameras #1, Ana unchecked
      haka  take 1  best  cameras #1, Tama unchecked
      duel  take 1  ok    cameras #1, Ana unchecked, Tama unchecked
      3 moves finished.

      """
    expect without_times(retake("checks")) == """
      #1  TIME  the cameras passed
      #2  TIME  Ana's markers were refitted
      #3  TIME  Ana's markers FAILED

      """
  })
}

test "a fault that follows a pass, with no take between, says which check shields the takes"
    with scenarios {
  with_stage(() => {
    run_all(["take walk best", "cameras pass", "markers Ana pass"])
    expect retake("cameras fail") == """
      Check 3: the cameras FAILED.
      New takes with the cameras are in doubt until a good check is logged.
      This doesn't reach takes before check 1. If that check was wrong, use amend-check.

      """
    expect retake("amend-check 1 fail").contains("walk  doubt on take 1  RESHOOT")
  })
}

test "a routine refit shields a dropped move's rejected take too, past a void check"
    with scenarios {
  with_stage(() => {
    run_all([
      "take walk reject", "drop walk", "refit Ana routine", "take haka ok", "markers Ana pass",
      "amend-check 2 void",
    ])
    expect retake("refit Ana slipped") == """
      Check 3: Ana's markers had SLIPPED, and were refitted.
      This doesn't reach takes before check 1. If that check was wrong, use amend-check.

      """
    expect retake("refit Ana slipped") == "Check 4: Ana's markers had SLIPPED, and were refitted.\n"
  })
}

test "voiding a mistaken failure clears its takes" with scenarios {
  with_stage(() => {
    shoot_morning()
    _ = retake("cameras fail")
    expect retake("amend-check 2 void") == """
      Check 2: void (it was for the cameras).
        walk  take 2 cleared      now uses take 2
        haka  take 1 cleared      now uses take 1
        duel  takes 1, 2 cleared  now uses take 1

      Nothing is left to shoot.

      """
  })
}

test "a pass that should have been a failure casts doubt from where it was logged" with scenarios {
  with_stage(() => {
    run_all(["take walk ok", "cameras pass", "cameras pass", "take haka ok"])
    expect retake("amend-check 1 fail")
      .starts_with("Check 1: the cameras FAILED.\n  walk  doubt on take 1  RESHOOT\n\n")
    expect_refused("amend-check 0 void", "there's no check 0")
    expect_refused("amend-check 3 void", "there's no check 3")
    expect_refused("amend-check 1 slipped", "only markers can be refitted")
  })
}

test "a check that's given to the right performer reaches their takes, and clears the other's"
    with scenarios {
  with_performers(() => {
    run_all(["move walk Ana", "move run Tama", "take walk best", "take run best"])
    run_all(["markers Tama fail", "markers Ana pass", "cameras pass"])
    logged = stage_time.show(Clock.now())
    move_clock(24h)
    expect retake("amend-check 1 fail ana") == """
      Check 1: Ana's markers FAILED.
        walk  doubt on take 1  RESHOOT
        run   take 1 cleared   now uses take 1

      Ana (leaves Fri 16 Jan 2099 17:00)
        walk  next take 2  RESHOOT: doubt on take 1

      1 move left to shoot in all.

      """
    expect retake("checks") == """
      #1  {logged}  Ana's markers FAILED
      #2  {logged}  Ana's markers passed
      #3  {logged}  the cameras passed

      """
  })
}

test "a check is given to nobody if it's of the cameras, or the name is unknown" with scenarios {
  with_performers(() => {
    run_all(["markers Tama fail", "cameras pass"])
    expect_refused("amend-check 2 fail Ana", "a camera check can't be given to a performer")
    expect_refused("amend-check 1 pass Anna", unknown_anna)
  })
}
