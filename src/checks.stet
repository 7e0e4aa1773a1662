// Checks of the cameras and the markers, and the doubt that a failed one casts on takes.
//
// Checks are kept in the order in which they were logged. A take's place among them is its
// `position`, which is the number of checks that came before it was shot.
import ./names { Cast }

// What a check looks at: all of the cameras, or one performer's markers.
pub type Equipment = cameras | markers(Text)

// `is_fault` says that the equipment was found faulty, and `is_good` that it was left in order.
pub table Finding | is_fault: Bool | is_good: Bool {
  passed          | false          | true
  failed          | true           | false
  routine_refit   | false          | true
  slipped_refit   | true           | true
  void            | false          | false  // It was logged by mistake, and counts for nothing.
}

pub data Check { equipment: Equipment, finding: Finding, at: Moment }

fn Check.is_of(self, equipment: Equipment) -> Bool {
  @equipment == equipment and @finding is not :void
}

// Every check is still in its place, though what it found, or whose markers it was of, may have
// been corrected.
pub spec fn keeps_checks(before: [Check], after: [Check]) -> Bool {
  before.size <= after.size and every index in 0..before.size {
    (after[index].equipment is :cameras) == (before[index].equipment is :cameras)
      and after[index].at == before[index].at
  }
}

pub spec fn keeps_equipment(before: [Check], after: [Check]) -> Bool {
  before.size <= after.size
    and every index in 0..before.size { after[index].equipment == before[index].equipment }
}

pub spec fn keeps_findings(before: [Check], after: [Check]) -> Bool {
  before.size <= after.size
    and every index in 0..before.size { after[index].finding == before[index].finding }
}

// A camera fault affects everyone, and a marker fault only the takes with that performer.
pub spec fn affects(equipment: Equipment, cast: [Text]) -> Bool {
  match equipment {
    :cameras => true
    :markers(performer) => cast.has(performer)
  }
}

// The check at `index` found a fault, and no good check of the same equipment stands between it and
// a take at `position`. The take may have come before the fault was found, or before it was mended.
pub spec fn reaches(checks: [Check], index: Int, position: Int) -> Bool {
  0 <= index < checks.size
    and checks[index].finding is :failed | :slipped_refit
    and every other in 0..checks.size {
      if position <= other < index or index <= other < position {
        checks[other].equipment != checks[index].equipment
          or checks[other].finding is :failed | :void
      }
    }
}

pub spec fn casts_doubt(checks: [Check], index: Int, cast: [Text], position: Int) -> Bool {
  reaches(checks, index, position) and affects(checks[index].equipment, cast)
}

pub spec fn is_doubted(checks: [Check], cast: [Text], position: Int) -> Bool {
  any index in 0..checks.size { casts_doubt(checks, index, cast, position) }
}

// Returns the index of the last check of this equipment before `position`.
pub fn previous_check(checks: [Check], equipment: Equipment, position: Size) -> Size? {
  require position <= checks.size

  checks[..position].find_last_where(check => check.is_of(equipment))
}

// Returns the index of the first check of this equipment after `position`.
fn next_check(checks: [Check], equipment: Equipment, position: Size) -> Size? {
  require position <= checks.size

  position + try checks[position..].find_where(check => check.is_of(equipment))
}

// Returns the index of a check that shows this equipment may have been faulty at `position`. Only
// the two nearest checks matter, since each is either a fault or shields the take from those
// beyond.
fn find_fault_in(checks: [Check], equipment: Equipment, position: Size) -> Size? {
  require position <= checks.size
  claim if result is some(index) {
    reaches(checks, index, position) and checks[index].equipment == equipment
  }

  claim if result is none {
    every index in 0..checks.size {
      if checks[index].equipment == equipment { not reaches(checks, index, position) }
    }
  }

  if previous_check(checks, equipment, position) is some(previous)
      and not checks[previous].finding.is_good {
    return previous
  }

  next = try next_check(checks, equipment, position)
  if checks[next].finding.is_fault { next } else { none }
}

// Returns the index of a check that casts doubt on a take, or none if it's free of doubt.
pub fn find_fault(checks: [Check], cast: Cast, position: Size) -> Size? {
  require position <= checks.size
  claim (result is not none) == is_doubted(checks, cast, position)
  claim if result is some(index) { casts_doubt(checks, index, cast, position) }

  if find_fault_in(checks, :cameras, position) is some(index) { return index }
  for performer in cast {
    if find_fault_in(checks, :markers(performer), position) is some(index) { return index }
  }

  none
}

// Returns true if the equipment has failed, and has had no good check since.
pub fn is_faulty_now(checks: [Check], equipment: Equipment) -> Bool {
  find_fault_in(checks, equipment, checks.size) is not none
}

// Returns true if a check has looked at this equipment since a take at `position`.
pub fn is_checked_since(checks: [Check], equipment: Equipment, position: Size) -> Bool {
  next_check(checks, equipment, position) is not none
}

spec fn is_good_check(check: Check, equipment: Equipment) -> Bool {
  check.equipment == equipment and check.finding is :passed | :routine_refit | :slipped_refit
}

// Returns the index of the calibration that a take at `position` was shot under, which is the last
// good check or refit of this equipment before it.
pub fn calibration(checks: [Check], equipment: Equipment, position: Size) -> Size? {
  require position <= checks.size
  claim if result is some(index) { index < position and is_good_check(checks[index], equipment) }
  claim every other in 0..position {
    if is_good_check(checks[other], equipment) { result is some(index) and other <= index }
  }

  checks[..position].find_last_where(check => check.is_of(equipment) and check.finding.is_good)
}

// No check, however good, makes a doubtful take look sound again.
pub proof fn doubt_is_never_lifted(checks: [Check], later: Check, cast: [Text], position: Size) {
  require position <= checks.size, is_doubted(checks, cast, position)
  claim is_doubted(checks + [later], cast, position)
}

// Nobody has to reshoot because of the markers of someone who wasn't in the take.
pub proof fn others_markers_do_no_harm(
  checks: [Check],
  later: Check,
  cast: [Text],
  position: Size,
) {
  require position <= checks.size
  require later.equipment is :markers(performer) and not cast.has(performer)
  claim is_doubted(checks + [later], cast, position) == is_doubted(checks, cast, position)
}

// Whoever was in it, a take isn't trusted if the cameras fail the first check that they have after
// it.
pub proof fn failed_cameras_spare_nobody(
  checks: [Check],
  later: Check,
  cast: [Text],
  position: Size,
) {
  require position <= checks.size, later.equipment is :cameras, later.finding is :failed
  require every index in position..checks.size { checks[index].equipment is not :cameras }
  claim is_doubted(checks + [later], cast, position)
}

// A take isn't trusted if the first check of the markers of someone in it finds a fault.
pub proof fn faulty_markers_spare_no_take(
  checks: [Check],
  later: Check,
  cast: [Text],
  position: Size,
) {
  require position <= checks.size, later.finding is :failed | :slipped_refit
  require later.equipment is :markers(performer) and cast.has(performer)
  require every index in position..checks.size { checks[index].equipment != later.equipment }
  claim is_doubted(checks + [later], cast, position)
}

// Once equipment has had a good check after a take, no later fault in it costs anyone that take.
pub proof fn good_check_protects_earlier_takes(
  checks: [Check],
  later: Check,
  cast: [Text],
  position: Size,
) {
  require any index in position..checks.size { is_good_check(checks[index], later.equipment) }
  claim is_doubted(checks + [later], cast, position) == is_doubted(checks, cast, position)
}
