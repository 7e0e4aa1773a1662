// Notices a fault that reaches no take because of the good check just before it.
import ./checks { casts_doubt, previous_check }
import ./stage { Stage }

// Returns the index of the pass or routine refit that stands between the fault at `index` and every
// take with that equipment, if there are any. If it was mistyped, they only seem to be sound.
pub fn shielding_check(stage: Stage, index: Size) -> Size? {
  require index < stage.checks.size

  // Nobody is told that a fault misses a take when it doesn't.
  claim if result is not none {
    every move in stage.moves {
      every recorded in move.takes {
        not casts_doubt(stage.checks, index, recorded.cast, recorded.position)
      }
    }
  }

  check = stage.checks[index]
  if not check.finding.is_fault { return none }
  previous = try previous_check(stage.checks, check.equipment, index)
  if stage.checks[previous].finding.is_fault { return none }

  var has_take = false
  for move in stage.moves {
    for recorded in move.takes {
      if check.equipment is :markers(performer) and not recorded.cast.has(performer) { continue }
      if recorded.position > previous { return none }
      has_take = true
    }
  }

  if has_take { previous } else { none }
}
