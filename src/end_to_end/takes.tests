// `take` and `amend`, and logging late.
import server/scenarios { move_clock }
import ./helpers {
  expect_refused, expect_wrong_command_line, retake, run_all, unknown_anna, unknown_wlak,
  with_stage, without_times,
}

test "each move numbers its own takes, and an approved one finishes it" with scenarios {
  with_stage(() => {
    expect retake("take walk reject") == "walk take 1: reject, with Ana.\nwalk is still to shoot.\n"
    expect retake("take duel ok")
      == "duel take 1: ok, with Ana + Tama.\nduel is finished, with take 1.\n"
    expect retake("take WALK best")
      == "walk take 2: best, with Ana.\nwalk is finished, with take 2.\n"
    expect retake("take walk ok tama")
      == "walk take 3: ok, with Tama (planned for Ana).\nwalk is finished, with take 2.\n"
  })
}

test "a take with a misspelled move, performer or rating is refused" with scenarios {
  with_stage(() => {
    expect_refused("take wlak ok", unknown_wlak)
    expect_refused("take walk ok Anna", unknown_anna)
    expect_wrong_command_line("take walk great")
  })
}

test "a director's second thoughts reopen a move" with scenarios {
  with_stage(() => {
    _ = retake("take walk best Tama")
    expect retake("amend walk 1 reject")
      == "walk take 1: reject, with Tama (planned for Ana).\nwalk is still to shoot.\n"
    expect retake("list Ana").contains("walk  next take 2  no approved take")
    expect_refused("amend walk 0 ok", "walk has no take 0")
    expect_refused("amend walk 2 ok", "walk has no take 2")
  })
}

test "a take with a corrected cast answers to that cast's checks at the time" with scenarios {
  with_stage(() => {
    run_all(["take walk ok", "refit Tama slipped"])
    expect retake("amend walk 1 ok Tama").ends_with("walk is still to shoot.\n")
  })
}

// The cameras failed and were mended yesterday, and then Ana shot an acceptable walk.
fn with_mended_cameras(scene: fn()) {
  with_stage(() => {
    run_all(["cameras pass", "cameras fail", "cameras pass", "take walk ok"])
    move_clock(24h)
    scene()
  })
}

test "a take that's logged late is in doubt by a fault that has since been mended" with scenarios {
  with_mended_cameras(() => {
    expect retake("take walk best --after 1") == """
      walk take 2: best, with Ana.
      It's in doubt, by check 2: the cameras FAILED.
      walk is finished, with take 1.

      """
    expect without_times(retake("show walk"))
      .contains("take 2  best  TIME  cameras #1, Ana unchecked  in doubt, by check 2\n")
  })
}

test "amending a take moves it only if its place is given" with scenarios {
  with_mended_cameras(() => {
    _ = retake("take walk ok --after 1")
    expect retake("amend walk 2 best").contains("It's in doubt, by check 2")
    expect retake("amend walk 2 best --after 0")
      == "walk take 2: best, with Ana.\nwalk is finished, with take 2.\n"
  })
}

test "a take's place is 0 or the number of a check, even a void one" with scenarios {
  with_mended_cameras(() => {
    for number in ["4", "-1", "1.5", "99999999999999999999"] {
      expect_refused("take walk best --after {number}", "there's no check {number}")
      expect_refused("amend walk 1 best Tama --after {number}", "there's no check {number}")
    }

    expect_wrong_command_line("take walk best --after two")
    run_all(["amend-check 1 void", "take walk best --after 1", "take walk best --after 3"])
    expect without_times(retake("show walk")).ends_with("""
      take 2  best  TIME  cameras unchecked, Ana unchecked  in doubt, by check 2
      take 3  best  TIME  cameras #3, Ana unchecked
      walk is finished, with take 3.

      """)
  })
}

// These two follow README.md's advice.
test "takes can be put right around a check that was logged late" with scenarios {
  with_stage(() => {
    run_all(["take walk ok", "take walk best", "refit Ana slipped"])
    expect retake("amend walk 2 best --after 1").ends_with("walk is finished, with take 2.\n")
  })
}

test "checks that were logged out of order can be voided and logged again" with scenarios {
  with_stage(() => {
    // The cameras really failed after walk, and passed before haka.
    run_all([
      "take walk ok", "cameras pass", "take haka ok", "amend-check 1 void", "cameras fail",
      "cameras pass",
    ])
    expect retake("amend haka 1 ok --after 3").ends_with("haka is finished, with take 1.\n")
    expect retake("list Ana").contains("walk  next take 2  RESHOOT: doubt on take 1")
  })
}
