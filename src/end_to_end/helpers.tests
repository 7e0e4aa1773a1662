// What the tests in this folder share. They run the real main on a simulated machine.
import server/scenarios { CommandResult, read_file, run_command, write_file }
import /src/main
import /src/stage_time

// Runs a scene in an empty folder.
pub fn with_no_log(scene: fn()) { scenarios.run(main.main, autostart: false, scene) }

// Runs a scene on a stage with two performers, of whom Tama leaves first, and no moves.
pub fn with_performers(scene: fn()) {
  with_no_log(() => {
    run_all(["performer Ana 2099-01-16 17:00", "performer Tama 2099-01-14 12:30"])
    scene()
  })
}

// Runs a scene with those two performers, a move for each of them, and one for both.
pub fn with_stage(scene: fn()) {
  with_performers(() => {
    run_all(["move walk Ana", "move haka Tama", "move duel Tama Ana"])
    scene()
  })
}

// Tama is only here from 11:10 to 12:30, with two moves to shoot. He has finished three more, which
// no check has vouched for.
pub fn with_tight_day(scene: fn()) {
  with_performers(() => {
    run_all(["move walk Ana", "move idle Ana", "move jump Ana", "move duel Ana Tama"])
    run_all(["performer Tama 2099-01-13 12:30", "move fall Tama", "move roll Tama", "drop roll"])
    for move in ["run", "skip", "hop"] { run_all(["move {move} Tama", "take {move} best"]) }
    _ = retake("hours 2099-01-13 11:00 11:45 12:00 13:00")
    expect retake("minutes 30 Duel") == "duel takes 30 min.\n"
    expect retake("minutes 10") == "The usual move takes 10 min.\n"
    _ = retake("arrives tama 2099-01-13 11:10")
    scene()
  })
}

// Runs a command that has to succeed, and returns what it printed.
pub fn retake(arguments: Str) -> Text {
  outcome = run_command(arguments)
  expect outcome.stderr == "" and outcome.exit_code == 0
  outcome.stdout
}

// Runs commands that have to succeed, whatever they print.
pub fn run_all(lines: [Str]) {
  for arguments in lines { _ = retake(arguments) }
}

pub fn read_log() -> Text { read_file("retake.json") else panic("the stage has a log") }

// A save would remove the blank line, so this notices even one that changes nothing else.
pub fn expect_no_save(scene: fn()) {
  marked = read_log() + "\n"
  write_file("retake.json", marked)
  scene()
  expect read_log() == marked
}

// Runs a command that has to fail with this code and message, and leave the log as it was.
pub fn expect_error(arguments: Str, exit_code: u8, message: Str) {
  expect_no_save(() => {
    expect run_command(arguments) == CommandResult { exit_code, stderr: "retake: {message}\n" }
  })
}

pub fn expect_refused(arguments: Str, message: Str) { expect_error(arguments, 1, message) }

pub fn expect_wrong_command_line(arguments: Str) {
  expect_no_save(() => { expect run_command(arguments).exit_code == 2 })
}

// The refusals that several commands give.
pub const unknown_anna = "no performer is called Anna. Add one with `retake performer`"
pub const unknown_wlak = "no move is called wlak. Add one with `retake move`"
pub const no_such_time = "New Zealand's clocks never show that time"

// Replaces the time at which the simulated machine logged things.
pub fn without_times(printed: Str) -> Text { printed.replace(stage_time.show(Clock.now()), "TIME") }
