// The shots that remain, grouped by cast, in the order in which to shoot them.
import ./checks { Check, Equipment, affects, casts_doubt, is_checked_since, previous_check }
import ./moves { Move, Take, has_usable_take, is_usable }
import ./names { Cast }
import ./stage { Stage }

// `deadline` is when the first of the cast leaves, and `moves` has indexes into the stage's moves.
pub data Group { cast: Cast, deadline: Moment, moves: List<Size> }

pub spec fn is_remaining(stage: Stage, index: Int) -> Bool {
  0 <= index < stage.moves.size
    and not stage.moves[index].is_dropped
    and not has_usable_take(stage.moves[index], stage.checks)
}

spec fn is_ascending(indexes: [Size]) -> Bool {
  every i in 0..indexes.size {
    every j in 0..i { indexes[j] < indexes[i] }
  }
}

spec fn is_deadline(stage: Stage, cast: [Text], deadline: Moment) -> Bool {
  (any performer in cast { stage.departures.get(performer) == deadline })
    and every performer in cast {
      stage.departures.get(performer) is some(leaves) and deadline <= leaves
    }
}

// A cast can only be shot until its first member leaves.
pub fn deadline_of(stage: Stage, cast: Cast) -> Moment {
  claim is_deadline(stage, cast, result)

  var deadline = stage.departure(cast[0])
  for performer in cast { deadline = min(deadline, stage.departure(performer)) }
  deadline
}

// Returns the indexes of the wanted moves that aren't finished, in the order of planning.
fn unfinished(stage: Stage) -> List<Size> {
  claim every index in 0..stage.moves.size {
    if is_remaining(stage, index) { result.has(index) }
  }

  claim every index in result { is_remaining(stage, index) }
  claim is_ascending(result)

  var indexes = List<Size>()
  for index, move in stage.moves {
    if not move.is_dropped and move.pick(stage.checks) is none { indexes.push(index) }
  }

  indexes
}

// Returns the casts of these moves, once each. They're sorted by name, so that those with the same
// deadline don't swap places on the list as their moves are finished.
fn casts_of(stage: Stage, indexes: [Size]) -> List<Cast> {
  claim every index in indexes { result.has(stage.moves[index].cast) }
  claim every cast in result {
    any index in indexes { stage.moves[index].cast == cast }
  }

  claim every i in 0..result.size {
    every j in 0..i { result[j] != result[i] }
  }

  var casts = List<Cast>()
  for index in indexes { casts.push_unique(stage.moves[index].cast) }
  casts.sorted()
}

fn group_for(stage: Stage, cast: Cast, indexes: [Size]) -> Group {
  proved require every index in indexes { index < stage.moves.size }
  proved require is_ascending(indexes)
  claim is_ascending(result.moves)
  claim if any index in indexes { stage.moves[index].cast == cast } { not result.moves.is_empty() }

  moves = indexes.filter(index => stage.moves[index].cast == cast)
  Group { cast, deadline: deadline_of(stage, cast), moves }
}

pub fn remaining(stage: Stage) -> List<Group> {
  // Every unfinished move is listed, under its own cast, and no finished one is.
  claim every index in 0..stage.moves.size {
    if is_remaining(stage, index) {
      any group in result { group.moves.has(index) }
    }
  }

  claim every group in result {
    every index in group.moves {
      is_remaining(stage, index) and stage.moves[index].cast == group.cast
    }
  }

  // No cast is called back with nothing to shoot.
  claim every group in result { not group.moves.is_empty() }

  // No cast and no move is listed twice.
  claim every i in 0..result.size {
    every j in 0..i { result[j].cast != result[i].cast }
  }

  claim every group in result { is_ascending(group.moves) }

  // The cast that breaks up first comes first.
  claim every group in result { is_deadline(stage, group.cast, group.deadline) }
  claim every i in 0..result.size {
    every j in 0..i { result[j].deadline <= result[i].deadline }
  }

  indexes = unfinished(stage)
  var groups = casts_of(stage, indexes).map(cast => group_for(stage, cast, indexes))
  groups.sort_by(group => group.deadline)
  groups
}

// Returns the indexes of the remaining moves, in the list's order.
pub fn in_order(stage: Stage) -> List<Size> {
  claim result == remaining(stage).flat_map(group => group.moves)
  claim every index in 0..stage.moves.size {
    if is_remaining(stage, index) { result.has(index) }
  }

  claim every index in result { is_remaining(stage, index) }
  claim every i in 0..result.size {
    every j in 0..i { result[j] != result[i] }
  }

  groups = remaining(stage)
  var order = List<Size>()
  for at, group in groups {
    invariant every index in order {
      any earlier in 0..at { groups[earlier].moves.has(index) }
    }

    // No move of the groups so far has been left out.
    invariant every earlier in 0..at {
      every index in groups[earlier].moves { order.has(index) }
    }

    order.extend(group.moves)
  }

  order
}

// Whatever the next check of this equipment finds, it won't reopen the move.
spec fn is_safe_from(move: Move, checks: [Check], equipment: Equipment) -> Bool {
  move.is_dropped or not has_usable_take(move, checks) or every later: Check {
    if later.equipment == equipment { has_usable_take(move, checks + [later]) }
  }
}

// Nobody is sent home unwarned while a fault in their own markers could reopen the move, whoever
// it's planned for. If it's a move on this list, the same goes for the cameras, and for the markers
// of everyone who is still here.
spec fn warns_of_every_risk(
  named: [Equipment],
  stage: Stage,
  move: Move,
  performer: Text?,
  now: Moment,
) -> Bool {
  (if performer is some(name) {
    named.has(:markers(name)) or is_safe_from(move, stage.checks, :markers(name))
  })
    and if performer is not some(name) or move.cast.has(name) {
      (named.has(:cameras) or is_safe_from(move, stage.checks, :cameras))
        and every member, leaves in stage.departures {
          leaves <= now
            or named.has(:markers(member))
            or is_safe_from(move, stage.checks, :markers(member))
        }
    }
}

// Returns the equipment that a take was shot with, and that hasn't been checked since.
fn unchecked_equipment(recorded: Take, checks: [Check]) -> List<Equipment> {
  require recorded.position <= checks.size
  claim every equipment in result { affects(equipment, recorded.cast) }
  claim every later: Check {
    if is_usable(recorded, checks) and not result.has(later.equipment) {
      is_usable(recorded, checks + [later])
    }
  }

  var used: List<Equipment> = [:cameras]
  for member in recorded.cast { used.push(:markers(member)) }
  used.filter(equipment => not is_checked_since(checks, equipment, recorded.position))
}

// The markers of someone who has left can't be checked any more. But the performer who is asked
// about may only now be on their way out.
fn can_check(stage: Stage, equipment: Equipment, performer: Text?, now: Moment) -> Bool {
  equipment is not :markers(member) or performer == member or now < stage.departure(member)
}

// Returns the checks that one move is waiting for. A performer's list has only the moves that are
// planned for them, or whose pick they're in.
fn awaited_by(stage: Stage, move: Move, performer: Text?, now: Moment) -> List<Equipment> {
  proved require move.has_takes_among(stage.checks)
  claim warns_of_every_risk(result, stage, move, performer, now)

  if move.is_dropped { return [] }
  picked = move.takes[(move.pick(stage.checks) else return []) - 1]
  unchecked = unchecked_equipment(picked, stage.checks)
  prove every equipment: Equipment {
    unchecked.has(equipment) or is_safe_from(move, stage.checks, equipment)
  }

  if performer is some(name) and not move.cast.has(name) and not picked.cast.has(name) { return [] }
  unchecked.filter(equipment => can_check(stage, equipment, performer, now))
}

// Returns the equipment that is still worth checking, once for each finished move whose pick it
// hasn't been checked since.
pub fn awaiting_checks(stage: Stage, performer: Text?, now: Moment) -> List<Equipment> {
  claim every move in stage.moves { warns_of_every_risk(result, stage, move, performer, now) }

  stage.moves.flat_map(move => awaited_by(stage, move, performer, now))
}

// Returns the index of the pass or routine refit that stands between the fault at `index` and every
// take with that equipment, if there are any. If it was mistyped, they only seem to be sound.
pub fn shielding_check(stage: Stage, index: Size) -> Size? {
  require index < stage.checks.size

  // Nobody is told that a fault misses a take when it doesn't.
  claim if result is not none {
    every move in stage.moves {
      every recorded in move.takes {
        not casts_doubt(stage.checks, index, recorded.cast, recorded.position)
      }
    }
  }

  check = stage.checks[index]
  if not check.finding.is_fault { return none }
  previous = try previous_check(stage.checks, check.equipment, index)
  if stage.checks[previous].finding.is_fault { return none }

  var has_take = false
  for move in stage.moves {
    for recorded in move.takes {
      if check.equipment is :markers(performer) and not recorded.cast.has(performer) { continue }
      if recorded.position > previous { return none }
      has_take = true
    }
  }

  if has_take { previous } else { none }
}
