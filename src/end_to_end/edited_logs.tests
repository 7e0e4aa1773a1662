// A log that's damaged, or was edited to break a rule, is refused and left as it is.
import json
import server/scenarios { read_file, run_command, write_file }
import /src/stage { Stage }
import ./helpers { expect_error, read_log, run_all, with_stage }

test "a damaged log is reported and never replaced" with scenarios {
  with_stage(() => {
    saved = read_log()
    damaged = each("", saved.first_bytes(90), saved.replace(`"Tama": `, `"Tame": `))
    write_file("retake.json", damaged)
    outcome = run_command("performer Ana 2099-01-16 18:00")
    expect outcome.exit_code == 3 and outcome.stderr.contains("the log is damaged")
    expect read_file("retake.json") == damaged
  })
}

test "a log that was edited to reuse a number or misplace a take is refused" with scenarios {
  with_stage(() => {
    run_all(["take walk ok", "take walk ok"])
    saved = read_log()
    write_file(
      "retake.json",
      each(
        saved.replace(`"number": 2`, `"number": 1`),
        saved.replace(`"position": 0`, `"position": 1`),
      ),
    )
    expect run_command(each("list", "take walk ok")).exit_code == 3
  })
}

// Logs a take of Ana's and a fault in her markers, and then edits the log as a person might. Both
// a command that reads it and one that changes it have to refuse it, and say why.
fn expect_edit_refused(from: Str, to: Str, reason: Str) {
  with_stage(() => {
    run_all(["take walk ok", "refit Ana slipped"])
    saved = json.encode(Stage.decode(read_log()))
    expect saved.contains(from)
    write_file("retake.json", saved.replace(from, to))
    for arguments in ["list", "take walk ok"] {
      expect_error(arguments, 3, "the log is damaged, and was left as it is: {reason}")
    }
  })
}

test "a log that was edited to misspell a check's performer is refused" with scenarios {
  expect_edit_refused(
    `"markers":"Ana"`,
    each(`"markers":"ana"`, `"markers":"Ana "`, `"markers":"Anna"`),
    `breaks a rule on "departures" and "checks"`,
  )
}

test "a log that was edited to refit the cameras is refused" with scenarios {
  expect_edit_refused(`{"markers":"Ana"}`, `"cameras"`, `breaks a rule on "checks"`)
}

test "a log that was edited to give two moves one name is refused" with scenarios {
  name = each("walk", "WALK", "walk ")
  expect_edit_refused(`"name":"duel"`, `"name":` + json.quote(name), "two moves are called {name}")
}

test "a log that was edited to give two performers one name is refused" with scenarios {
  expect_edit_refused(
    `"departures":{`,
    `"departures":{"ana":"2099-01-01T00:00:00Z",`,
    "two performers are called Ana",
  )
}

test "a log that was edited to give a performer a blank or unprintable name is refused"
    with scenarios {
  name = each("", " ", "Mere\nRangi", "\u{1b}[2JMere")
  expect_edit_refused(
    `"departures":{`,
    `"departures":{` + json.quote(name) + `:"2099-01-01T00:00:00Z",`,
    `breaks a rule on "departures"`,
  )
}

test "a log that was edited to give a day no stretch, or a backward one, is refused"
    with scenarios {
  stretches = each("[]", `[{"from":"2099-01-13T01:00:00Z","to":"2099-01-13T00:00:00Z"}]`)
  expect_edit_refused(
    `"hours":{`,
    `"hours":{"2099-01-13":` + stretches,
    `"hours.*": needs a stretch, and each time later than the last`,
  )
}

test "a log that was edited to give a move no time is refused" with scenarios {
  expect_edit_refused(
    `"name":"duel"`,
    `"name":"duel","minutes":0`,
    `"moves[2].minutes": must be 1 to 600`,
  )
}

test "a log that was edited to misspell who arrives is refused" with scenarios {
  expect_edit_refused(
    `"arrivals":{`,
    `"arrivals":{"ana":"2099-01-01T00:00:00Z"`,
    `breaks a rule on "departures" and "arrivals"`,
  )
}

test "a log that was edited to choose a take that isn't there is refused" with scenarios {
  expect_edit_refused(
    `"name":"walk"`,
    `"name":"walk","chosen":` + each("0", "2"),
    `"moves[0]": breaks a rule on "takes" and "chosen"`,
  )
}
