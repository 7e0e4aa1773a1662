// When each command is accepted and what it does to the stage, stated apart from the code that does
// it. None of this is run. `commands.apply` is proved to meet it.
import time
import unicode
import ./checks { Equipment, Finding }
import ./commands { Command, Correction, Outcome, Place, RefitReason }
import ./hours { are_stage_hours, is_paired_from }
import ./moves { Rating, Take, is_usable }
import ./names { is_named_by, is_same_name }
import ./stage { Stage }
import ./stage_time

// The command names only what the stage has, and asks for something that can be done.
pub spec fn is_allowed(command: Command, stage: Stage) -> Bool {
  match command {
    :performer(_, date, time_of_day) => stage_time.to_moment(date, time_of_day) is not none
    :move(_, performers) => not performers.is_empty() and stage.has_performers(performers)
    :drop(name) | :show(name) => any move in stage.moves { is_same_name(move.name, name) }
    :log_take(name, _, performers, place) => stage.has_performers(performers)
      and stage.has_place(place.after)
      and any move in stage.moves { is_same_name(move.name, name) and not move.is_dropped }
    :markers(name, _) | :refit(name, _) | :list(some(name)) => stage.has_performer(name)
    :amend(name, number, _, performers, place) => stage.has_performers(performers)
      and stage.has_place(place.after)
      and any move in stage.moves {
        is_same_name(move.name, name) and 1 <= number <= move.takes.size
      }
    :amend_check(number, correction, none) => stage.checks.get(number - 1) is some(check)
      and (check.equipment is :markers(_) or correction is :pass | :fail | :void)
    :amend_check(number, _, some(name)) => stage.checks.get(number - 1) is some(check)
      and check.equipment is :markers(_)
      and stage.has_performer(name)
    :use(name, number) => any move in stage.moves {
      is_same_name(move.name, name)
        and not move.is_dropped
        and if number is some(chosen) {
          1 <= chosen <= move.takes.size and is_usable(move.takes[chosen - 1], stage.checks)
        }
    }
    :hours(day) => are_stage_hours(day.date, day.times)
    :minutes(typed, name) => typed.to_int() is some(minutes)
      and 1 <= minutes <= 600
      and if name is some(named) {
        any move in stage.moves { is_same_name(move.name, named) }
      }
    :arrives(name, date, time_of_day) =>
      stage.has_performer(name) and stage_time.to_moment(date, time_of_day) is not none
    :schedule(start) => not stage.hours.is_empty()
      and if start.date is some(date) and start.time is some(time_of_day) {
        stage_time.to_moment(date, time_of_day) is not none
      }
    :cameras(_) | :list(none) | :picks | :checks => true
  }
}

// The command has turned `before` into `after`.
pub spec fn is_effect(command: Command, before: Stage, after: Stage, now: Moment) -> Bool {
  match command {
    :performer(name, date, time_of_day) => stage_time.to_moment(date, time_of_day) is some(leaves)
      and sets_departure(before, after, name, leaves)
    :move(name, performers) => any index in 0..after.moves.size {
      plans_move(before, after, index, name, performers)
    }
    :drop(name) => any index, was in before.moves {
      is_same_name(was.name, name) and drops_move(before, after, index)
    }
    :log_take(name, rating, performers, place) => any index, was in before.moves {
      is_same_name(was.name, name)
        and adds_take(before, after, index, rating, performers, place, now)
    }
    :cameras(outcome) => adds_check(before, after, now)
      and after.checks.last() is some(check)
      and check.equipment is :cameras
      and check.finding == found_by_check(outcome)
    :markers(name, outcome) => adds_marker_check(before, after, name, found_by_check(outcome), now)
    :refit(name, reason) => adds_marker_check(before, after, name, found_by_refit(reason), now)
    :amend(name, number, rating, performers, place) => any index, was in before.moves {
      is_same_name(was.name, name)
        and amends_take(before, after, index, number, rating, performers, place)
    }
    :amend_check(number, correction, performer) =>
      amends_check(before, after, number, corrected_to(correction), performer)
    :use(name, number) => any index, was in before.moves {
      is_same_name(was.name, name) and chooses_take(before, after, index, number)
    }
    :hours(day) => if day.times.is_empty() and not day.clear {
      identical(after, before)
    } else {
      sets_hours(before, after, day.date, day.times)
    }
    :minutes(typed, none) => typed.to_int() == after.usual_minutes and keeps_log(before, after)
    :minutes(typed, some(name)) => any index, was in before.moves {
      is_same_name(was.name, name) and times_move(before, after, index, typed)
    }
    :arrives(name, date, time_of_day) => stage_time.to_moment(date, time_of_day) is some(arrives)
      and sets_arrival(before, after, name, arrives)
    :list(_) | :schedule(_) | :show(_) | :picks | :checks => identical(after, before)
  }
}

spec fn found_by_check(outcome: Outcome) -> Finding {
  if outcome is :pass { :passed } else { :failed }
}

spec fn found_by_refit(reason: RefitReason) -> Finding {
  if reason is :routine { :routine_refit } else { :slipped_refit }
}

spec fn corrected_to(correction: Correction) -> Finding {
  match correction {
    :pass => :passed
    :fail => :failed
    :routine => :routine_refit
    :slipped => :slipped_refit
    :void => :void
  }
}

pub spec fn sets_departure(before: Stage, after: Stage, name: Str, leaves: Moment) -> Bool {
  after.moves == before.moves
    and after.checks == before.checks
    and any performer, departure in after.departures {
      is_same_name(performer, unicode.trim(name)) and departure == leaves and every other: Text {
        other == performer or after.departures.get(other) == before.departures.get(other)
      }
    }
}

// The move at `index` is either one that keeps its takes, or a new one at the end.
spec fn plans_move(before: Stage, after: Stage, index: Int, name: Str, performers: [Text]) -> Bool {
  after.moves.get(index) is some(move)
    and is_same_name(move.name, unicode.trim(name))
    and is_named_by(move.cast, performers)
    and not move.is_dropped
    and if before.moves.get(index) is some(was) {
      changes_only_move(before, after, index) and move.takes == was.takes
    } else {
      identical(after.departures, before.departures)
        and after.checks == before.checks
        and after.moves == before.moves + [move]
        and move.takes.is_empty()
    }
}

spec fn drops_move(before: Stage, after: Stage, index: Int) -> Bool {
  changes_only_move(before, after, index)
    and before.moves.get(index) is some(was)
    and after.moves.get(index) is some(move)
    and move.is_dropped
    and move.cast == was.cast
    and move.takes == was.takes
}

// Nothing differs but the move at `index`.
spec fn changes_only_move(before: Stage, after: Stage, index: Int) -> Bool {
  identical(after.departures, before.departures)
    and after.checks == before.checks
    and after.moves.size == before.moves.size
    and every other in 0..before.moves.size {
      other == index or after.moves[other] == before.moves[other]
    }
}

// The take comes just after the check that was named, or if none was, at the usual position.
spec fn is_placed(recorded: Take, place: Place, usual: Int) -> Bool {
  if place.after is some(typed) {
    typed.to_int() == recorded.position
  } else {
    recorded.position == usual
  }
}

spec fn adds_take(
  before: Stage,
  after: Stage,
  index: Int,
  rating: Rating,
  performers: [Text],
  place: Place,
  now: Moment,
) -> Bool {
  changes_only_move(before, after, index)
    and before.moves.get(index) is some(was)
    and after.moves.get(index) is some(move)
    and move.cast == was.cast
    and move.is_dropped == was.is_dropped
    and move.takes.last() is some(logged)
    and move.takes == was.takes + [logged]
    and logged.rating == rating
    and is_placed(logged, place, before.checks.size)
    and logged.at == now
    and if performers.is_empty() {
      logged.cast == was.cast
    } else {
      is_named_by(logged.cast, performers)
    }
}

spec fn adds_check(before: Stage, after: Stage, now: Moment) -> Bool {
  identical(after.departures, before.departures)
    and after.moves == before.moves
    and after.checks.last() is some(check)
    and after.checks == before.checks + [check]
    and check.at == now
}

spec fn adds_marker_check(
  before: Stage,
  after: Stage,
  name: Str,
  finding: Finding,
  now: Moment,
) -> Bool {
  adds_check(before, after, now)
    and after.checks.last() is some(check)
    and check.equipment is :markers(performer)
    and is_same_name(performer, name)
    and check.finding == finding
}

spec fn amends_take(
  before: Stage,
  after: Stage,
  index: Int,
  number: Int,
  rating: Rating,
  performers: [Text],
  place: Place,
) -> Bool {
  changes_only_move(before, after, index)
    and before.moves.get(index) is some(was)
    and after.moves.get(index) is some(move)
    and move.cast == was.cast
    and move.is_dropped == was.is_dropped
    and was.takes.get(number - 1) is some(logged)
    and move.takes.get(number - 1) is some(amended)
    and move.takes == was.takes.with_item_at(number - 1, amended)
    and amended.rating == rating
    and is_placed(amended, place, logged.position)
    and if performers.is_empty() {
      amended.cast == logged.cast
    } else {
      is_named_by(amended.cast, performers)
    }
}

spec fn amends_check(
  before: Stage,
  after: Stage,
  number: Int,
  finding: Finding,
  performer: Text?,
) -> Bool {
  identical(after.departures, before.departures)
    and after.moves == before.moves
    and before.checks.get(number - 1) is some(check)
    and after.checks.get(number - 1) is some(amended)
    and after.checks == before.checks.with_item_at(number - 1, amended)
    and amended.finding == finding
    and amended.at == check.at
    and if performer is some(name) {
      amended.equipment is :markers(owner) and is_same_name(owner, name)
    } else {
      amended.equipment == check.equipment
    }
}

spec fn chooses_take(before: Stage, after: Stage, index: Int, number: Size?) -> Bool {
  changes_only_move(before, after, index)
    and before.moves.get(index) is some(was)
    and after.moves.get(index) is some(move)
    and move.chosen == number
    and move.cast == was.cast
    and move.takes == was.takes
    and move.is_dropped == was.is_dropped
}

spec fn keeps_log(before: Stage, after: Stage) -> Bool {
  identical(after.departures, before.departures)
    and after.moves == before.moves
    and after.checks == before.checks
}

spec fn sets_hours(before: Stage, after: Stage, date: time.Date, times: [time.TimeOfDay]) -> Bool {
  keeps_log(before, after)
    and (every other: time.Date {
      other == date or after.hours.get(other) == before.hours.get(other)
    })
    and if after.hours.get(date) is some(stretches) {
      is_paired_from(stretches, date, times)
    } else {
      times.is_empty()
    }
}

spec fn times_move(before: Stage, after: Stage, index: Int, typed: Str) -> Bool {
  changes_only_move(before, after, index)
    and before.moves.get(index) is some(was)
    and after.moves.get(index) is some(move)
    and move.minutes is some(minutes)
    and typed.to_int() == minutes
    and move.cast == was.cast
    and move.takes == was.takes
    and move.is_dropped == was.is_dropped
}

spec fn sets_arrival(before: Stage, after: Stage, name: Str, arrives: Moment) -> Bool {
  keeps_log(before, after) and any performer, arrival in after.arrivals {
    is_same_name(performer, name) and arrival == arrives and every other: Text {
      other == performer or after.arrivals.get(other) == before.arrivals.get(other)
    }
  }
}
