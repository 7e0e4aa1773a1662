// `list`: the remaining shots, and the checks still worth making.
import server/scenarios { run_command }
import ./helpers { expect_refused, retake, run_all, unknown_anna, with_stage }

test "the list groups moves by cast, with the earliest departure first" with scenarios {
  with_stage(() => {
    run_all([
      "move run Ana", "move crawl Ana", "take run reject", "take crawl ok", "cameras pass",
      "markers Ana pass",
    ])
    expect retake("list") == """
      Ana + Tama (Tama leaves Wed 14 Jan 2099 12:30)
        duel  next take 1  not shot yet

      Tama (leaves Wed 14 Jan 2099 12:30)
        haka  next take 1  not shot yet

      Ana (leaves Fri 16 Jan 2099 17:00)
        walk  next take 1  not shot yet
        run   next take 2  no approved take

      4 moves left to shoot.

      """
  })
}

test "one performer's list follows a changed departure, and keeps those who have left"
    with scenarios {
  with_stage(() => {
    _ = retake("performer Ana 1960-01-01 09:00")
    expect retake("list tama") == """
      Ana + Tama (Ana ALREADY LEFT Fri 1 Jan 1960 09:00)
        duel  next take 1  not shot yet

      Tama (leaves Wed 14 Jan 2099 12:30)
        haka  next take 1  not shot yet

      2 moves left to shoot with Tama.

      """
  })
}

test "a misspelled name or a missing log never looks like an empty list" with scenarios {
  with_stage(() => {
    expect_refused("list Anna", unknown_anna)
    expect run_command("--file other.json list").exit_code == 3
    _ = retake("performer Mere 2099-01-15 09:00")
    expect retake("list Mere") == "Nothing is left to shoot with Mere.\n"
  })
}

test "the list names the checks that finished moves still depend on" with scenarios {
  with_stage(() => {
    run_all(["take walk ok", "take duel ok", "markers Ana pass", "take haka ok"])
    expect retake("list Ana") == """
      Nothing is left to shoot with Ana.

      Check these before anyone leaves, since a fault could still reopen finished moves:
        the cameras     2 moves
        Tama's markers  1 move

      """
    _ = retake("cameras pass")
    expect retake("list").ends_with("finished moves:\n  Tama's markers  2 moves\n")
    _ = retake("performer Tama 1960-01-01 09:00")
    expect retake("list") == "Nothing is left to shoot.\n"
  })
}

test "a performer's list names their markers for a move that's planned for someone else"
    with scenarios {
  // Tama either stands in for Ana, or hands haka over to her after shooting it.
  shot = each("take walk ok Tama", "take haka ok")
  with_stage(() => {
    run_all([shot, "move haka Ana", "drop duel"])
    expect retake("list Tama") == """
      Nothing is left to shoot with Tama.

      Check these before anyone leaves, since a fault could still reopen finished moves:
        the cameras     1 move
        Tama's markers  1 move

      """
  })
}

test "a performer's list names their markers when they stay past their time" with scenarios {
  with_stage(() => {
    run_all(["performer Tama 1960-01-01 09:00", "drop duel", "take haka ok", "cameras pass"])
    expect retake("list Tama") == """
      Nothing is left to shoot with Tama.

      Check these before anyone leaves, since a fault could still reopen finished moves:
        Tama's markers  1 move

      """
  })
}
