// The checks that are still worth making before anyone leaves, since a fault could reopen a move.
import ./checks { Check, Equipment, affects, is_checked_since }
import ./moves { Move, Take, has_usable_take, is_usable }
import ./stage { Stage }

// Whatever the next check of this equipment finds, it won't reopen the move.
spec fn is_safe_from(move: Move, checks: [Check], equipment: Equipment) -> Bool {
  move.is_dropped or not has_usable_take(move, checks) or every later: Check {
    if later.equipment == equipment { has_usable_take(move, checks + [later]) }
  }
}

// Nobody is sent home unwarned while a fault in their own markers could reopen the move, whoever
// it's planned for. If it's a move on this list, the same goes for the cameras, and for the markers
// of everyone who is still here.
spec fn warns_of_every_risk(
  named: [Equipment],
  stage: Stage,
  move: Move,
  performer: Text?,
  now: Moment,
) -> Bool {
  (if performer is some(name) {
    named.has(:markers(name)) or is_safe_from(move, stage.checks, :markers(name))
  })
    and if performer is not some(name) or move.cast.has(name) {
      (named.has(:cameras) or is_safe_from(move, stage.checks, :cameras))
        and every member, leaves in stage.departures {
          leaves <= now
            or named.has(:markers(member))
            or is_safe_from(move, stage.checks, :markers(member))
        }
    }
}

// Returns the equipment that a take was shot with, and that hasn't been checked since.
fn unchecked_equipment(recorded: Take, checks: [Check]) -> List<Equipment> {
  require recorded.position <= checks.size
  claim every equipment in result { affects(equipment, recorded.cast) }
  claim every later: Check {
    if is_usable(recorded, checks) and not result.has(later.equipment) {
      is_usable(recorded, checks + [later])
    }
  }

  var used: List<Equipment> = [:cameras]
  for member in recorded.cast { used.push(:markers(member)) }
  used.filter(equipment => not is_checked_since(checks, equipment, recorded.position))
}

// The markers of someone who has left can't be checked any more. But the performer who is asked
// about may only now be on their way out.
fn can_check(stage: Stage, equipment: Equipment, performer: Text?, now: Moment) -> Bool {
  equipment is not :markers(member) or performer == member or now < stage.departure(member)
}

// Returns the checks that one move is waiting for. A performer's list has only the moves that are
// planned for them, or whose pick they're in.
fn awaited_by(stage: Stage, move: Move, performer: Text?, now: Moment) -> List<Equipment> {
  proved require move.has_takes_among(stage.checks)
  claim warns_of_every_risk(result, stage, move, performer, now)

  if move.is_dropped { return [] }
  picked = move.takes[(move.pick(stage.checks) else return []) - 1]
  unchecked = unchecked_equipment(picked, stage.checks)
  prove every equipment: Equipment {
    unchecked.has(equipment) or is_safe_from(move, stage.checks, equipment)
  }

  if performer is some(name) and not move.cast.has(name) and not picked.cast.has(name) { return [] }
  unchecked.filter(equipment => can_check(stage, equipment, performer, now))
}

// Returns the equipment that is still worth checking, once for each finished move whose pick it
// hasn't been checked since.
pub fn awaiting_checks(stage: Stage, performer: Text?, now: Moment) -> List<Equipment> {
  claim every move in stage.moves { warns_of_every_risk(result, stage, move, performer, now) }

  stage.moves.flat_map(move => awaited_by(stage, move, performer, now))
}
