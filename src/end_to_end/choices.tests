// `use`, and what the answers say of a choice that's being passed over.
import server/scenarios
import ./helpers {
  expect_refused, expect_wrong_command_line, retake, run_all, unknown_wlak, with_performers,
}

// Ana's first walk is acceptable, and the cameras passed before her two best ones. Of the other
// moves, duel is finished, jump hasn't been shot, and roll is dropped.
fn with_three_walks(scene: fn()) {
  with_performers(() => {
    run_all(["move walk Ana", "move duel Ana Tama", "move jump Ana", "move roll Tama"])
    run_all(["take walk ok", "cameras pass", "take walk best", "take walk best"])
    run_all(["take duel best", "take roll best", "drop roll"])
    scene()
  })
}

test "a chosen take is used until the choice is cleared, and its checks are the ones to make"
    with scenarios {
  with_three_walks(() => {
    expect retake("use WALK 1") == "walk is finished, with take 1 (chosen).\n"
    expect retake("take walk best")
      == "walk take 4: best, with Ana.\nwalk is finished, with take 1 (chosen).\n"
    expect retake("list Ana") == """
      Ana (leaves Fri 16 Jan 2099 17:00)
        jump  next take 1  not shot yet

      1 move left to shoot with Ana.

      Check these before anyone leaves, since a fault could still reopen finished moves:
        Ana's markers   2 moves
        the cameras     1 move
        Tama's markers  1 move

      """
    for _ in 0..2 {
      expect retake("use walk") == "walk is finished, with take 4.\n"
    }

    expect retake("use jump") == "jump is still to shoot.\n"
    expect retake("use duel 1") == "duel is finished, with take 1 (chosen).\n"
  })
}

test "picks marks a chosen take in a last column, but not the take that stands in for one"
    with scenarios {
  with_three_walks(() => {
    _ = retake("use walk 1")
    expect retake("picks") == """
      walk  take 1  ok    cameras unchecked, Ana unchecked           chosen
      duel  take 1  best  cameras #1, Ana unchecked, Tama unchecked
      2 moves finished.

      """
    run_all(["use duel 1", "amend walk 1 reject"])
    expect retake("picks") == """
      walk  take 3  best  cameras #1, Ana unchecked
      duel  take 1  best  cameras #1, Ana unchecked, Tama unchecked  chosen
      2 moves finished.
      walk's chosen take 1 is rejected.

      """
  })
}

test "a move keeps its choice when it's recast, or dropped and brought back" with scenarios {
  with_three_walks(() => {
    run_all(["use walk 1", "use walk 2", "move walk Tama", "drop walk"])
    expect retake("move walk Ana")
      == "walk is planned for Ana.\nwalk is finished, with take 2 (chosen).\n"
  })
}

test "a choice needs a move that's wanted, and a take that it has" with scenarios {
  with_three_walks(() => {
    for number in ["0", "4", "9"] {
      expect_refused("use walk {number}", "walk has no take {number}")
    }

    for number in ["1", ""] {
      expect_refused("use wlak {number}", unknown_wlak)
      expect_refused("use roll {number}", "roll was dropped. Bring it back with `retake move`")
    }

    for number in ["one", "-1", "1.5", "99999999999999999999", "''"] {
      expect_wrong_command_line("amend walk {number} ok")
      expect_wrong_command_line("use walk {number}")
    }
  })
}

test "a take that's rejected or in doubt can't be chosen" with scenarios {
  with_three_walks(() => {
    run_all(["use walk 1", "amend walk 2 reject", "cameras fail"])
    expect_refused("use walk 2", "walk take 2 can't be used, since it's rated reject")
    expect_refused("use walk 3", "walk take 3 can't be used, since it's in doubt, by check 2")
  })
}

test "a chosen take that goes bad is passed over, and used again once it's put right"
    with scenarios {
  with_three_walks(() => {
    run_all(["use walk 2", "use duel 1"])
    expect retake("cameras fail").contains("""
        walk  doubt on takes 2, 3  falls back to take 1
        duel  doubt on take 1      RESHOOT

      """)
    expect retake("show walk")
      .ends_with("walk is finished, with take 1.\nwalk's chosen take 2 is in doubt.\n")
    expect retake("list Tama").contains("duel  next take 2  RESHOOT: doubt on take 1")
    expect retake("amend-check 2 void")
      .contains("walk  takes 2, 3 cleared  now uses take 2 (chosen)\n")
    expect retake("amend walk 2 reject")
      .ends_with("walk is finished, with take 3.\nwalk's chosen take 2 is rejected.\n")
    expect retake("amend walk 2 ok").ends_with("walk is finished, with take 2 (chosen).\n")
  })
}

// The director chose Ana's second walk, which came after the cameras passed. Tama's haka is still
// to shoot.
fn with_chosen_walk(scene: fn()) {
  with_performers(() => {
    run_all(["move walk Ana", "move haka Tama"])
    run_all(["take walk ok", "cameras pass", "take walk best", "use walk 2"])
    scene()
  })
}

test "a check says that it has cost the director's choice, and a correction that it's back"
    with scenarios {
  with_chosen_walk(() => {
    expect retake("cameras fail") == """
      Check 2: the cameras FAILED.
      New takes with the cameras are in doubt until a good check is logged.
        walk  doubt on take 2  falls back to take 1

      1 move left to shoot in all.
      walk's chosen take 2 is in doubt.

      """
    expect retake("list Ana") == """
      Nothing is left to shoot with Ana.
      walk's chosen take 2 is in doubt.

      Check these before anyone leaves, since a fault could still reopen finished moves:
        Ana's markers  1 move

      """
    expect retake("amend-check 2 void") == """
      Check 2: void (it was for the cameras).
        walk  take 2 cleared  now uses take 2 (chosen)

      1 move left to shoot in all.

      """
  })
}

test "a stand-in's list names a passed-over choice that they're in, after any move that won't fit"
    with scenarios {
  with_chosen_walk(() => {
    run_all(["hours 2099-01-13 11:00 12:00", "minutes 90", "cameras fail"])
    expect not retake("list Tama").contains("chosen")
    _ = retake("amend walk 2 reject Tama")
    expect retake("list Tama")
      .ends_with("1 move WON'T FIT in the schedule (90 min).\nwalk's chosen take 2 is rejected.\n")
    expect retake("drop walk") == "walk is dropped.\n"
    expect not retake("list").contains("chosen")
  })
}
