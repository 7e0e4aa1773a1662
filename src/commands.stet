// The commands: what each does to the stage, and what it answers.
import cli
import time
import ./names { Name }
import ./stage { Refusal, Stage }
import ./stage_time

pub type Command =
  // add a performer, or change when they leave (YYYY-MM-DD HH:MM, New Zealand time)
  | performer(name: Name, date: time.Date, time: time.TimeOfDay)
  | move(name: Name, performers: List<Text>)  // add a move to shoot, or change its cast

pub Command is cli.Cli

// Carries out a command, and returns the text to print.
pub fn apply(edit stage: Stage, command: Command) -> Text {
  match command {
    :performer(name, date, time_of_day) => {
      leaves = stage_time.to_moment(date, time_of_day) else fail Refusal.no_such_time
      performer = stage.set_departure(name, leaves)
      "{performer} leaves {stage_time.show(leaves)}.\n"
    }
    :move(name, performers) => {
      move = stage.moves[stage.plan_move(name, performers)]
      "{move.name} is planned for {move.cast.join(" + ")}.\n"
    }
  }
}

pub fn explain(refusal: Refusal) -> Text {
  match refusal {
    :unknown_performer(name) => "no performer is called {name}. Add one with `retake performer`"
    :no_cast => "name at least one performer"
    :no_such_time => "New Zealand's clocks never show that time"
  }
}
