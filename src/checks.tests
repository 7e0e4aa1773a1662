const ana: Equipment = :markers("Ana")

fn log(entries: [(Equipment, Finding)]) -> List<Check> {
  entries.map(((equipment, finding)) => Check { equipment, finding, at: Moment.epoch() })
}

// Shows a take at each position in turn: "?" if it's in doubt, and "." if it isn't.
fn doubts(checks: [Check], cast: Cast) -> Text {
  var marks = ""
  for position in 0..=checks.size {
    marks.add(if find_fault(checks, cast, position) is none { "." } else { "?" })
  }

  marks
}

test "a failed check reaches back to the last good one, and on to the next" {
  checks = log([(:cameras, :passed), (:cameras, :failed), (:cameras, :failed), (:cameras, :passed)])
  expect doubts(checks, ["Ana"]) == ".???."
}

test "with no good check, a failure reaches back to the first take" {
  expect doubts([], ["Ana"]) == "."
  expect doubts(log([(ana, :passed), (:cameras, :failed)]), ["Ana"]) == "???"
}

test "a marker fault affects only takes with that performer" {
  checks = log([(ana, :passed), (:cameras, :passed), (ana, :failed)])
  expect doubts(checks, ["Ana", "Tama"]) == ".???"
  expect doubts(checks, ["Tama"]) == "...."
}

test "a refit is a fresh start, and casts doubt only if the markers had slipped" {
  expect doubts(log([(ana, :passed), (ana, :slipped_refit)]), ["Ana"]) == ".?."
  expect doubts(log([(ana, :routine_refit), (ana, :failed)]), ["Ana"]) == ".??"
  expect doubts(log([(ana, :failed), (ana, :routine_refit)]), ["Ana"]) == "??."
}

test "a take's calibration is the last good check before it" {
  checks = log([(ana, :passed), (:cameras, :passed), (ana, :failed), (ana, :routine_refit)])
  expect calibration(checks, ana, 0) is none
  expect calibration(checks, ana, 3) == 0
  expect calibration(checks, ana, 4) == 3
  expect calibration(checks, :cameras, 4) == 1
}

test "a void check neither casts doubt nor shields a take from it" {
  expect doubts(log([(ana, :void)]), ["Ana"]) == ".."
  expect doubts(log([(ana, :void), (ana, :failed), (ana, :void)]), ["Ana"]) == "????"
}
