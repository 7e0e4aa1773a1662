// The schedule at odd times, which the model in commands.tests doesn't reach.
import cli
import time
import zone
import ./commands { Command }

// Runs these commands on a stage where Ana has a walk, a run and a hop to shoot. Returns the start
// of each move that's scheduled, in UTC.
fn starts(lines: [Str], now: Str) -> List<Text> {
  var stage = Stage()
  setup: List<Str> = [
    "performer Ana 2099-01-01 17:00",
    "move walk Ana",
    "move run Ana",
    "move hop Ana",
  ]
  for line in setup + lines {
    _ = commands.apply(
      edit stage,
      cli.parse<Command>("retake", line.words().list()),
      Moment.epoch(),
    )
  }

  planned = plan(stage, time.parse(now) else panic("that's a time"))
  expect planned.slots.size + planned.misfits.size == 3
  planned.slots.map(
    slot => "{stage.moves[slot.move].name} {zone.format("%d %H:%M:%S", slot.start)}"
  )
}

test "minutes are real ones when the clocks change" {
  // The first of these stretches lasts three hours, and the second one hour.
  expect starts(["minutes 60", "hours 2027-04-04 01:30 03:30"], "2027-01-01T00:00:00Z")
    == ["walk 03 12:30:00", "run 03 13:30:00", "hop 03 14:30:00"]
  expect starts(["minutes 60", "hours 2027-09-26 01:30 03:30"], "2027-01-01T00:00:00Z")
    == ["walk 25 13:30:00"]
}

test "a move starts on the next whole minute, and can't overrun by a second" {
  hours = "hours 2027-01-12 14:00 14:15"
  expect starts([hours], "2027-01-12T01:00:00Z").size == 3
  late: List<Text> = ["walk 12 01:01:00", "run 12 01:06:00"]
  expect starts([hours], "2027-01-12T01:00:00.000001Z") == late
  for line in ["arrives Ana 2027-01-12 14:00:30", "hours 2027-01-12 14:00:30 14:15:59"] {
    expect starts([hours, line], "2027-01-01T00:00:00Z") == late
  }

  expect starts([hours, "performer Ana 2027-01-12 14:14:59"], "2027-01-01T00:00:00Z").size == 2
}

test "days are used in their order, however they were set, and however far apart" {
  expect starts(
    [
      "hours 2098-01-20 14:00 15:00",
      "hours 2027-01-12 14:00 14:09",
      "hours 2026-01-05 14:00 15:00",
      "minutes 10 walk",
    ],
    "2027-01-01T00:00:00Z",
  ) == ["run 12 01:00:00", "walk 20 01:00:00", "hop 20 01:10:00"]
}

test "nothing fits for someone who arrives as they leave, or later" {
  arrival = each("arrives Ana 2099-01-01 17:00", "arrives Ana 2099-01-01 18:00")
  expect starts(["hours 2099-01-01 09:00 23:00", arrival], "2027-01-01T00:00:00Z").is_empty()
}
