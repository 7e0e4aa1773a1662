// Saves that fail, and commands that run at the same time.
import tasks
import server/scenarios { check_all_or_nothing, check_concurrent, start_command }
import ./helpers { retake, run_all, with_stage, with_tight_day }

test "whatever fails, a take or a check is saved whole or not at all" with scenarios {
  command = each("take walk ok", "cameras fail")
  with_stage(() => {
    _ = retake("take haka ok")
    check_all_or_nothing(command, reads: ["list", "picks"])
  })
}

test "whatever fails, each other change is saved whole or not at all" with scenarios {
  set_time_limit(120s)
  command = each(
    "performer Tama 2099-01-17 09:00",
    "move run Ana",
    "drop walk",
    "markers Tama fail",
    "refit Tama slipped",
    "amend haka 1 reject",
    "amend haka 1 ok --after 1",
    "amend-check 1 fail",
    "amend-check 2 fail Tama",
  )
  with_stage(() => {
    run_all(["take haka ok", "cameras pass", "markers Ana pass"])
    check_all_or_nothing(command, reads: ["list", "picks"])
  })
}

test "whatever fails, a setting is saved whole or not at all" with scenarios {
  command = each(
    "hours 2099-01-13 09:00 12:00",
    "hours 2099-01-13 --clear",
    "minutes 30 duel",
    "arrives Tama 2099-01-13 11:10",
  )
  with_stage(() => {
    _ = retake("hours 2099-01-13 10:00 13:00")
    check_all_or_nothing(command, reads: ["schedule"])
  })
}

test "whatever fails, a choice is saved whole or not at all" with scenarios {
  command = each("use walk 2", "use walk")
  with_stage(() => {
    run_all(["take walk ok", "take walk best", "take walk best", "use walk 1"])
    check_all_or_nothing(command, reads: ["picks"])
  })
}

test "a take is kept even if its answer can't be printed" with scenarios {
  with_stage(() => {
    process = start_command("take walk ok")
    process.close_output()
    expect process.wait_for_exit(1m) == 4
    expect retake("take walk ok").starts_with("walk take 2")
  })
}

test "operators who log at the same time get different numbers" with scenarios {
  with_stage(() => {
    answers = tasks.map([1, 2, 3, 4], _ => retake("take walk reject"))
    expect answers.sorted() == [1, 2, 3, 4].map(number => {
      "walk take {number}: reject, with Ana.\nwalk is still to shoot.\n"
    })
  })
}

// Commands that may run at the same time on the same log.
table Concurrent | arguments: Str {
  take_walk      | "take walk ok"
  fail_cameras   | "cameras fail"
  plan_run       | "move run Ana"
  list           | "list"
}

test "two commands at once act as if one ran after the other" with scenarios {
  (first, second) = (each(Concurrent.all), each(Concurrent.all))
  with_stage(() => {
    check_concurrent(first.arguments, second.arguments, reads: ["list", "picks", "checks"])
  })
}

test "a setting and a failed check at once act as if one ran after the other" with scenarios {
  setting = each("hours 2099-01-13 11:00 12:00", "minutes 5 duel", "arrives Tama 2099-01-13 12:00")
  with_tight_day(() => check_concurrent(setting, "refit Tama slipped", reads: ["schedule"]))
}

test "a choice and another command at once act as if one ran after the other" with scenarios {
  other = each("use walk 1", "use duel 1", "cameras fail", "drop walk")
  with_stage(() => {
    run_all(["take walk ok", "cameras pass", "take walk best", "take walk best", "take duel best"])
    check_concurrent("use walk 2", other, reads: ["picks", "list"])
  })
}
