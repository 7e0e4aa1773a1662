// What each command has to do to the stage, stated apart from the code that does it. None of this
// is run. `commands.apply` is proved to meet it.
import ./checks { Check, Equipment, Finding }
import ./commands { Command, Outcome, RefitReason }
import ./moves { Rating }
import ./names { is_named_by, is_same_name }
import ./stage { Stage }

// The command has turned `before` into `after`.
pub spec fn is_effect(command: Command, before: Stage, after: Stage, now: Moment) -> Bool {
  match command {
    :log_take(move, rating, performers) => any index in 0..before.moves.size {
      is_same_name(before.moves[index].name, move)
        and adds_take(before, after, index, rating, performers, now)
    }
    :cameras(outcome) => adds_check(before, after, now)
      and after.checks.last() is some(check)
      and check.equipment is :cameras
      and check.finding == found_by_check(outcome)
    :markers(name, outcome) => adds_marker_check(before, after, name, found_by_check(outcome), now)
    :refit(name, reason) => adds_marker_check(before, after, name, found_by_refit(reason), now)
    else => true
  }
}

spec fn found_by_check(outcome: Outcome) -> Finding {
  if outcome is :pass { :passed } else { :failed }
}

spec fn found_by_refit(reason: RefitReason) -> Finding {
  if reason is :routine { :routine_refit } else { :slipped_refit }
}

// Nothing differs but the move at `index`.
spec fn changes_only_move(before: Stage, after: Stage, index: Int) -> Bool {
  identical(after.departures, before.departures)
    and after.checks == before.checks
    and after.moves.size == before.moves.size
    and every other in 0..before.moves.size {
      other == index or after.moves[other] == before.moves[other]
    }
}

spec fn adds_take(
  before: Stage,
  after: Stage,
  index: Int,
  rating: Rating,
  performers: [Text],
  now: Moment,
) -> Bool {
  changes_only_move(before, after, index)
    and before.moves.get(index) is some(was)
    and after.moves.get(index) is some(move)
    and move.cast == was.cast
    and move.is_dropped == was.is_dropped
    and move.takes.last() is some(logged)
    and move.takes == was.takes + [logged]
    and logged.rating == rating
    and logged.position == before.checks.size
    and logged.at == now
    and if performers.is_empty() {
      logged.cast == was.cast
    } else {
      is_named_by(logged.cast, performers)
    }
}

spec fn adds_check(before: Stage, after: Stage, now: Moment) -> Bool {
  identical(after.departures, before.departures)
    and after.moves == before.moves
    and after.checks.last() is some(check)
    and after.checks == before.checks + [check]
    and check.at == now
}

spec fn adds_marker_check(
  before: Stage,
  after: Stage,
  name: Str,
  finding: Finding,
  now: Moment,
) -> Bool {
  adds_check(before, after, now)
    and after.checks.last() is some(check)
    and check.equipment is :markers(performer)
    and is_same_name(performer, name)
    and check.finding == finding
}
