// The shots that remain, grouped by cast, in the order in which to shoot them.
import ./moves { has_usable_take }
import ./names { Cast }
import ./stage { Stage }

// `deadline` is when the first of the cast leaves, and `moves` has indexes into the stage's moves.
pub data Group { cast: Cast, deadline: Moment, moves: List<Size> }

pub spec fn is_remaining(stage: Stage, index: Int) -> Bool {
  0 <= index < stage.moves.size
    and not stage.moves[index].is_dropped
    and not has_usable_take(stage.moves[index], stage.checks)
}

spec fn is_ascending(indexes: [Size]) -> Bool {
  every i in 0..indexes.size {
    every j in 0..i { indexes[j] < indexes[i] }
  }
}

spec fn is_deadline(stage: Stage, cast: [Text], deadline: Moment) -> Bool {
  (any performer in cast { stage.departures.get(performer) == deadline })
    and every performer in cast {
      stage.departures.get(performer) is some(leaves) and deadline <= leaves
    }
}

// A cast can only be shot until its first member leaves.
pub fn deadline_of(stage: Stage, cast: Cast) -> Moment {
  claim is_deadline(stage, cast, result)

  var deadline = stage.departure(cast[0])
  for performer in cast { deadline = min(deadline, stage.departure(performer)) }
  deadline
}

// Returns the indexes of the wanted moves that aren't finished, in the order of planning.
fn unfinished(stage: Stage) -> List<Size> {
  claim every index in 0..stage.moves.size {
    if is_remaining(stage, index) { result.has(index) }
  }

  claim every index in result { is_remaining(stage, index) }
  claim is_ascending(result)

  var indexes = List<Size>()
  for index, move in stage.moves {
    if not move.is_dropped and move.pick(stage.checks) is none { indexes.push(index) }
  }

  indexes
}

// Returns the casts of these moves, once each. They're sorted by name, so that those with the same
// deadline don't swap places on the list as their moves are finished.
fn casts_of(stage: Stage, indexes: [Size]) -> List<Cast> {
  claim every index in indexes { result.has(stage.moves[index].cast) }
  claim every cast in result {
    any index in indexes { stage.moves[index].cast == cast }
  }

  claim every i in 0..result.size {
    every j in 0..i { result[j] != result[i] }
  }

  var casts = List<Cast>()
  for index in indexes { casts.push_unique(stage.moves[index].cast) }
  casts.sorted()
}

fn group_for(stage: Stage, cast: Cast, indexes: [Size]) -> Group {
  proved require every index in indexes { index < stage.moves.size }
  proved require is_ascending(indexes)
  claim is_ascending(result.moves)
  claim if any index in indexes { stage.moves[index].cast == cast } { not result.moves.is_empty() }

  moves = indexes.filter(index => stage.moves[index].cast == cast)
  Group { cast, deadline: deadline_of(stage, cast), moves }
}

pub fn remaining(stage: Stage) -> List<Group> {
  // Every unfinished move is listed, under its own cast, and no finished one is.
  claim every index in 0..stage.moves.size {
    if is_remaining(stage, index) {
      any group in result { group.moves.has(index) }
    }
  }

  claim every group in result {
    every index in group.moves {
      is_remaining(stage, index) and stage.moves[index].cast == group.cast
    }
  }

  // No cast is called back with nothing to shoot.
  claim every group in result { not group.moves.is_empty() }

  // No cast and no move is listed twice.
  claim every i in 0..result.size {
    every j in 0..i { result[j].cast != result[i].cast }
  }

  claim every group in result { is_ascending(group.moves) }

  // The cast that breaks up first comes first.
  claim every group in result { is_deadline(stage, group.cast, group.deadline) }
  claim every i in 0..result.size {
    every j in 0..i { result[j].deadline <= result[i].deadline }
  }

  indexes = unfinished(stage)
  var groups = casts_of(stage, indexes).map(cast => group_for(stage, cast, indexes))
  groups.sort_by(group => group.deadline)
  groups
}

// Returns the indexes of the remaining moves, in the list's order.
pub fn in_order(stage: Stage) -> List<Size> {
  claim result == remaining(stage).flat_map(group => group.moves)
  claim every index in 0..stage.moves.size {
    if is_remaining(stage, index) { result.has(index) }
  }

  claim every index in result { is_remaining(stage, index) }
  claim every i in 0..result.size {
    every j in 0..i { result[j] != result[i] }
  }

  groups = remaining(stage)
  var order = List<Size>()
  for at, group in groups {
    invariant every index in order {
      any earlier in 0..at { groups[earlier].moves.has(index) }
    }

    // No move of the groups so far has been left out.
    invariant every earlier in 0..at {
      every index in groups[earlier].moves { order.has(index) }
    }

    order.extend(group.moves)
  }

  order
}
