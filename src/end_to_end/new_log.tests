// Starting a log, and running where there is none.
import tasks
import server/scenarios { check_all_or_nothing, check_concurrent, read_file, run_command }
import ./helpers { expect_error, retake, with_no_log, with_stage }

test "only adding a performer starts a log" with scenarios {
  with_stage(() => {
    expect_error(
      "--file other.json move run Ana",
      3,
      "there's no log here. Name it with --file, or start one with `retake performer`",
    )
    expect read_file("other.json") is none
    _ = retake("--file other.json performer Ana 2099-01-16 17:00")
    expect read_file("other.json") is not none
  })
}

test "the command that starts a log says so" with scenarios {
  with_no_log(() => {
    expect retake("performer Ana 2099-01-14 10:00")
      == "Started a new log in retake.json.\nNew performer: Ana leaves Wed 14 Jan 2099 10:00.\n"
  })
}

test "a run says that it started a log exactly when it made the file, and names it as given"
    with scenarios {
  (option, file) = each(
    ("", "retake.json"),
    ("--file day.json", "day.json"),
    ("-f './Māui day.json'", "./Māui day.json"),
    ("--file ././day.json", "././day.json"),
  )
  with_no_log(() => {
    for arguments in [
      "performer Ana 2027-09-26 02:30",
      "cameras fail",
      "hours 2099-01-13 11:00 12:00",
      "list",
      "performer Ana 2099-01-14 10:00",
    ].repeat(2) + ["performer Tama 2099-01-14 10:00"] {
      was_missing = read_file(file) is none
      printed = run_command("{option} {arguments}").stdout
      if was_missing and read_file(file) is not none {
        expect printed.starts_with("Started a new log in {file}.\nNew performer: ")
      } else {
        expect not printed.contains("Started")
      }
    }

    expect read_file(file) is not none
  })
}

test "of several operators who find no log at once, just one is told that they started it"
    with scenarios {
  with_no_log(() => {
    answers = tasks.map([1, 2, 3, 4], number => retake("performer p{number} 2099-01-14 10:00"))
    expect answers.count(answer => answer.starts_with("Started a new log")) == 1
  })
}

test "a new log survives faults, and two operators who start it at once" with scenarios {
  is_race = each(false, true)
  with_no_log(() => {
    (first, second) = ("performer Ana 2099-01-16 17:00", "performer Tama 2099-01-14 12:30")
    if is_race {
      check_concurrent(first, second, reads: ["list Ana", "list Tama"])
    } else {
      check_all_or_nothing(first, reads: ["list Ana"])
    }
  })
}
