// The commands, and what each does to the stage. Their answers are worded in report.stet.
import cli
import time
import ./checks { Check, Equipment, Finding, keeps_checks, keeps_equipment, keeps_findings }
import ./effects { is_allowed, is_effect }
import ./hours { hours_of }
import ./moves { Rating }
import ./names { Name }
import ./numerals { Numeral }
import ./report
import ./stage {
  Refusal, Stage, moves_keep_ratings_and_casts, keeps_choices, keeps_minutes, keeps_moves,
  moves_keep_positions,
}
import ./stage_time

pub type Command =
  // add a performer, or change when they leave (YYYY-MM-DD HH:MM, New Zealand time)
  | performer(name: Name, date: time.Date, time: time.TimeOfDay)
  | move(name: Name, performers: List<Text>)  // add a move to shoot, or change its cast
  | drop(move: Text)                          // take a move off the list, until it's added again
  // log a take as best, ok or reject, with its cast if that isn't the planned one
  | log_take(move: Text, rating: Rating, performers: List<Text>, Place)
  | cameras(result: Outcome)  // log a camera check as pass or fail
  // log a check of a performer's markers as pass or fail
  | markers(performer: Text, result: Outcome)
  // log a marker refit as routine, or as slipped if the old markers were out of place
  | refit(performer: Text, reason: RefitReason)
  // correct a take's rating, and its cast or its place if you give one
  | amend(move: Text, number: Size, rating: Rating, performers: List<Text>, Place)
  // correct a check to pass, fail, routine, slipped or void, and whose it was if you name someone
  | amend_check(number: Size, result: Correction, performer: Text?)
  // choose the take to use for a move, or clear the choice with no number
  | use(move: Text, number: Size?)
  // set a day's stretches of stage time, as FROM TO FROM TO ..., or print them with no times
  | hours(StageDay)
  // set how long a move takes to shoot, or with no move, how long the usual one takes
  | minutes(n: Numeral, move: Text?)
  // set when a performer arrives, if they aren't here from the start
  | arrives(name: Text, date: time.Date, time: time.TimeOfDay)
  | list(performer: Text?)  // print the shots that remain, for everyone or for one performer
  // print a timetable for the shots that remain, from now or as if it were this date and time
  | schedule(Start)
  | show(move: Text)  // print a move's takes, with their calibrations and any doubt
  | picks             // print the take to use for each finished move
  | checks            // print every check and refit

pub Command is cli.Cli { log_take as "take" }

pub data Place {
  after: Numeral?,  // the take was shot after check N and before the next (0 is before the first)
}

pub Place is cli.Cli { after as "--after N" }

pub data StageDay {
  date: time.Date,
  times: List<time.TimeOfDay>,
  clear: Bool,  // remove the day's stage hours
} where not clear or times.is_empty(), "give either times or --clear, but not both"

pub StageDay is cli.Cli { date as "DATE", times as "TIMES" }

type HoursRequest = ask | set | clear

fn StageDay.request(self) -> HoursRequest {
  if @clear { :clear } else if @times.is_empty() { :ask } else { :set }
}

pub data Start { date: time.Date?, time: time.TimeOfDay? }
  where (date is none) == (time is none), "give both a date and a time, or neither"

pub Start is cli.Cli { date as "DATE", time as "TIME" }

pub table Outcome | finding: Finding {
  pass            | :passed
  fail            | :failed
}

pub table RefitReason | finding: Finding {
  routine             | :routine_refit
  slipped             | :slipped_refit
}

pub table Correction | finding: Finding {
  pass               | :passed
  fail               | :failed
  routine            | :routine_refit
  slipped            | :slipped_refit
  void               | :void
}

// Returns false for a command that only prints, and so needn't save the log.
pub fn Command.changes_stage(self) -> Bool {
  match self {
    :performer(_, _, _) | :move(_, _) | :drop(_) => true
    :log_take(_, _, _, _) | :amend(_, _, _, _, _) | :use(_, _) => true
    :cameras(_) | :markers(_, _) | :refit(_, _) | :amend_check(_, _, _) => true
    :hours(day) => day.request() is not :ask
    :minutes(_, _) | :arrives(_, _, _) => true
    :list(_) | :schedule(_) | :show(_) | :picks | :checks => false
  }
}

// Carries out a command, and returns the text to print.
pub fn apply(edit stage: Stage, command: Command, now: Moment) -> Text {
  proved require stage.has_distinct_names()
  claim succeeds == is_allowed(command, old stage)
  claim if succeeds { is_effect(command, old stage, stage, now) }

  // Nothing that has been logged is lost or renumbered, and only the commands that amend it can
  // change it.
  claim keeps_moves(old stage.moves, stage.moves) and keeps_checks(old stage.checks, stage.checks)
  claim if command is not :amend(_, _, _, _, _) {
    moves_keep_ratings_and_casts(old stage.moves, stage.moves)
  }

  claim if command is not :amend(_, _, _, _, Place { after: some(_) }) {
    moves_keep_positions(old stage.moves, stage.moves)
  }

  claim if command is not :amend_check(_, _, _) { keeps_findings(old stage.checks, stage.checks) }
  claim if command is not :amend_check(_, _, some(_)) {
    keeps_equipment(old stage.checks, stage.checks)
  }

  // Each setting is changed only by its own command.
  claim if command is not :hours(_) { identical(stage.hours, old stage.hours) }
  claim if command is not :arrives(_, _, _) { identical(stage.arrivals, old stage.arrivals) }
  claim if command is not :minutes(_, none) { stage.usual_minutes == old stage.usual_minutes }
  claim if command is not :minutes(_, some(_)) { keeps_minutes(old stage.moves, stage.moves) }

  // No command makes a day's hours vanish unasked.
  claim every date, _ in (old stage).hours {
    stage.hours.has(date) or (command is :hours(day) and day.clear and day.date == date)
  }

  // A choice stands until that move's next `use`.
  claim if command is not :use(_, _) { keeps_choices(old stage.moves, stage.moves) }

  claim stage.has_distinct_names()
  claim if fails or not command.changes_stage() { identical(stage, old stage) }

  // The prover gives up if it has to show `is_effect` of every command at once. So each arm that
  // changes the stage proves it of its own command, unless the claims of `log_check` cover that.
  match command {
    :performer(name, date, time_of_day) => {
      leaves = stage_time.to_moment(date, time_of_day) else fail Refusal.no_such_time
      known = stage.departures.size
      performer = stage.set_departure(name, leaves)
      prove is_effect(command, old stage, stage, now)
      report.new_departure(stage, performer, is_new: stage.departures.size > known, now: now)
    }
    :move(name, performers) => {
      known = stage.moves.size
      index = stage.plan_move(name, performers)
      prove is_effect(command, old stage, stage, now)
      report.planned_move(stage, index, is_new: stage.moves.size > known)
    }
    :drop(move) => {
      index = stage.move_index(move)
      stage.drop_move(index)
      prove is_effect(command, old stage, stage, now)
      report.standing(stage, index)
    }
    :log_take(move, rating, performers, place) => {
      index = stage.move_index(move)
      number = stage.log_take(index, rating, performers, place.after, now)
      prove is_effect(command, old stage, stage, now)
      report.logged_take(stage, index, number)
    }
    :cameras(outcome) => log_check(edit stage, :cameras, outcome.finding, now)
    :markers(name, outcome) =>
      log_check(edit stage, :markers(stage.performer(name)), outcome.finding, now)
    :refit(name, reason) =>
      log_check(edit stage, :markers(stage.performer(name)), reason.finding, now)
    :amend(move, number, rating, performers, place) => {
      index = stage.move_index(move)
      stage.amend_take(index, number, rating, performers, place.after)
      prove is_effect(command, old stage, stage, now)
      report.logged_take(stage, index, number)
    }
    :amend_check(number, correction, performer) => {
      before = copy stage
      stage.amend_check(number, correction.finding, performer)
      prove is_effect(command, old stage, stage, now)
      report.amended_check(before, stage, number - 1, now)
    }
    :use(move, number) => {
      index = stage.move_index(move)
      stage.choose_take(index, number)
      prove is_effect(command, old stage, stage, now)
      report.standing(stage, index)
    }
    :hours(day) => match day.request() {
      :ask => report.stage_hours(stage, day.date)
      :set => {
        stage.set_hours(day.date, hours_of(day.date, day.times))
        prove is_effect(command, old stage, stage, now)
        report.new_hours(stage, day.date, now)
      }
      :clear => {
        stage.clear_hours(day.date)
        prove is_effect(command, old stage, stage, now)
        report.cleared_hours(stage, day.date, now)
      }
    }
    :minutes(typed, move) => {
      index = stage.set_minutes(typed, move)
      prove is_effect(command, old stage, stage, now)
      report.new_minutes(stage, index, now)
    }
    :arrives(name, date, time_of_day) => {
      arrives = stage_time.to_moment(date, time_of_day) else fail Refusal.no_such_time
      performer = stage.set_arrival(name, arrives)
      prove is_effect(command, old stage, stage, now)
      report.new_arrival(stage, performer, arrives, now)
    }
    :list(performer) => report.shot_list(stage, performer.map(name => stage.performer(name)), now)
    :schedule(start) => {
      if stage.hours.is_empty() { fail Refusal.no_stage_hours }
      report.timetable(stage, start.moment(now))
    }
    :show(move) => report.move_history(stage, stage.move_index(move))
    :picks => report.picks(stage)
    :checks => report.check_history(stage)
  }
}

fn Start.moment(self, now: Moment) -> Moment {
  (some(date), some(time_of_day)) = (@date, @time) else return now
  stage_time.to_moment(date, time_of_day) else fail Refusal.no_such_time
}

fn log_check(edit stage: Stage, equipment: Equipment, finding: Finding, now: Moment) -> Text {
  proved require stage.can_log(equipment, finding)
  claim if (old stage).has_distinct_names() { stage.has_distinct_names() }
  claim identical(stage.moves, old stage.moves)
    and identical(stage.departures, old stage.departures)
  claim stage.checks == old stage.checks + [Check { equipment, finding, at: now }]

  before = copy stage
  index = stage.log_check(equipment, finding, now)
  report.logged_check(before, stage, index, now)
}
