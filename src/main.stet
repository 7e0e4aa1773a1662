// retake COMMAND
//
// Reads the stage's log, carries out one command, saves the log and prints the answer.
import cli
import io
import json
import system
import ./commands { Command }
import ./report
import ./stage { Refusal, RepeatedName, Stage }

// Numbers a motion capture stage's takes, and lists the moves that are left to shoot.
data Options {
  file: cli.File?,  // the stage's log (default: retake.json)
  command: Command,
}

Options is cli.Cli { file as "-f --file FILE", command as "COMMAND" }

type NoLog {}

// Files change only by `io.update`, which takes turns with other runs and saves all or nothing.
claim never uses files except [files.read, io.update]

// Only adding a performer starts a log. Otherwise a failed check that was logged in the wrong
// folder would seem to have been recorded.
fn load(saved: [u8]?, command: Command) -> Stage {
  claim if succeeds { result.has_distinct_names() }

  if saved is some(contents) { return Stage.decode(contents) }
  if command is :performer(_, _, _) { Stage() } else { fail NoLog {} }
}

// Returns the answer once the change is safely on the disk. Other runs wait meanwhile, so two
// operators can't be given the same take number.
fn run(log: Path, log_name: Str, command: Command) -> Text {
  claim before io.update(path: path) { command.changes_stage() and path == log }
  claim if succeeds and command.changes_stage() { io.update returned _ }
  claim if command is :list(_) | :schedule(_) | :show(_) | :picks | :checks {
    io.update never called
  }

  // Asking for a day's hours never writes the log.
  claim if command is :hours(day) and day.times.is_empty() and not day.clear {
    io.update never called
  }

  now = Clock.now()
  if not command.changes_stage() {
    contents = io.read(log) catch io.Error { reason: :missing, .. } { fail NoLog {} }
    var stage = load(contents, command)
    return commands.apply(edit stage, command, now)
  }

  var answer = ""
  io.update(log, saved => {
    var stage = load(saved, command)
    news = if saved is none { report.new_log(log_name) } else { "" }
    answer = news + commands.apply(edit stage, command, now)
    "{json.pretty(json.encode(stage))}\n".into_bytes()
  })

  answer
}

// Prints the message on standard error, with any control characters escaped, and returns the code.
fn report_error(exit_code: u8, message: Str) -> u8 {
  io.report(exit_code, "retake: {system.unquoted_line(message)}")
}

fn report_damage(reason: Str) -> u8 {
  report_error(3, "the log is damaged, and was left as it is: {reason}")
}

fn main() -> u8 {
  // No answer is printed until the command has been saved, and no command is carried out twice.
  claim before io.write_stdout(printed) { last run returned answered and printed == answered.bytes }
  claim run.calls.size <= 1

  options = cli.read<Options>("retake") catch e { return cli.report(e) }
  log: Path = options.file?.path() else "retake.json"

  // A Path doesn't always print as it was typed.
  log_name = options.file?.text() else "retake.json"
  answer = run(log, log_name, options.command) catch e {
    return match e {
      Refusal(refusal) => report_error(1, report.explain(refusal))
      NoLog(_) => report_error(
        3,
        "there's no log here. Name it with --file, or start one with `retake performer`",
      )
      json.Error(reason) => report_damage("{reason}")
      RepeatedName(:move(name)) => report_damage("two moves are called {name}")
      RepeatedName(:performer(name)) => report_damage("two performers are called {name}")
      io.Error(reason) => report_error(3, "{reason}")
    }
  }

  io.write_stdout(answer) catch e {
    return report_error(4, "the command was carried out, but its answer was lost: {e}")
  }

  0
}
