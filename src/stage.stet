// All that the stage has logged. Doubt and picks aren't kept here. They're worked out afresh from
// the takes and the checks, so they can't go stale.
import json { Json }
import time
import unicode
import ./checks { Check, Equipment, Finding, keeps_checks, keeps_equipment, keeps_findings }
import ./effects { sets_departure }
import ./hours { Hours }
import ./moves {
  Minutes, Move, Rating, is_usable, keeps_positions, keeps_ratings_and_casts, keeps_takes,
}
import ./names {
  Cast, Name, are_distinct, cast_of, find_repeat, is_name, is_named_by, is_same_name,
}
import ./numerals { Numeral, read_minutes, read_position }

pub type Stage {
  pub readonly departures: Map<Text, Moment> = Map(),
  pub readonly moves: List<Move> = [],
  pub readonly checks: List<Check> = [],
  pub readonly hours: Map<time.Date, Hours> = Map(),
  pub readonly usual_minutes: Minutes = 5,
  pub readonly arrivals: Map<Text, Moment> = Map(),  // Anyone else is here from the start.
}
  claim every performer, _ in @departures { is_name(performer) }
  claim every move in @moves { move.has_takes_among(@checks) }
  claim every move in @moves { move.cast.all(performer => @departures.has(performer)) }

  claim every move in @moves {
    every recorded in move.takes { recorded.cast.all(performer => @departures.has(performer)) }
  }

  // A check that spelled a performer's name in another way would miss all of their takes.
  claim every check in @checks {
    if check.equipment is :markers(performer) { @departures.has(performer) }
  }

  // An arrival under another spelling would have someone scheduled before they came.
  claim every performer, _ in @arrivals { @departures.has(performer) }

  // A refit counts as a good check, so one of the cameras would hide their faults.
  claim every check in @checks {
    if check.equipment is :cameras { check.finding is :passed | :failed | :void }
  }

  // Nothing removes a move or a take, so no take number is ever free again.
  claim every method { keeps_moves(old @moves, @moves) }
  claim every method except [amend_take] { moves_keep_ratings_and_casts(old @moves, @moves) }
  claim every method except [amend_take] { moves_keep_positions(old @moves, @moves) }

  // A take's calibration and doubt depend on its place among the checks.
  claim every method { keeps_checks(old @checks, @checks) }
  claim every method except [amend_check] { keeps_findings(old @checks, @checks) }
  claim every method except [amend_check] { keeps_equipment(old @checks, @checks) }

  // A setting stays until it's replaced, through a new departure, a new cast or a drop.
  claim every method except [set_hours, clear_hours] { identical(@hours, old @hours) }
  claim every method except [set_arrival] { identical(@arrivals, old @arrivals) }
  claim every method except [set_minutes] {
    @usual_minutes == old @usual_minutes and keeps_minutes(old @moves, @moves)
  }

  // So does a choice, even while its take is rejected or in doubt.
  claim every method except [choose_take] { keeps_choices(old @moves, @moves) }

  // Whatever is refused changes nothing.
  claim every method {
    if fails { identical(self, old self) }
  }

  // Two moves of one name would each have a take 1, and two such performers would split their
  // checks. A reader can't test this as a claim, so `Stage.decode` does.
  claim every method {
    if (old self).has_distinct_names() { @has_distinct_names() }
  }

pub Stage is Json { is_saved = true }

pub spec fn keeps_moves(before: [Move], after: [Move]) -> Bool {
  before.size <= after.size and every index in 0..before.size {
    after[index].name == before[index].name and keeps_takes(before[index].takes, after[index].takes)
  }
}

pub spec fn moves_keep_ratings_and_casts(before: [Move], after: [Move]) -> Bool {
  before.size <= after.size and every index in 0..before.size {
    keeps_ratings_and_casts(before[index].takes, after[index].takes)
  }
}

pub spec fn moves_keep_positions(before: [Move], after: [Move]) -> Bool {
  before.size <= after.size
    and every index in 0..before.size { keeps_positions(before[index].takes, after[index].takes) }
}

// Each move has the time of its own that it had, and a new one has none.
pub spec fn keeps_minutes(before: [Move], after: [Move]) -> Bool {
  every index, move in after {
    if index < before.size { move.minutes == before[index].minutes } else { move.minutes is none }
  }
}

// Each move has the choice that it had, and a new one has none.
pub spec fn keeps_choices(before: [Move], after: [Move]) -> Bool {
  every index, move in after {
    if index < before.size { move.chosen == before[index].chosen } else { move.chosen is none }
  }
}

pub spec fn Stage.has_distinct_names(self) -> Bool {
  are_distinct(@moves.map(move => move.name)) and are_distinct(@departures.keys())
}

pub spec fn Stage.has_performer(self, typed: Str) -> Bool {
  any performer, _ in @departures { is_same_name(performer, typed) }
}

pub spec fn Stage.has_performers(self, typed: [Text]) -> Bool {
  every name in typed { @has_performer(name) }
}

// If a take's place is given, it's 0 or the number of a check, which may be a void one.
pub spec fn Stage.has_place(self, after: Text?) -> Bool {
  after is not some(typed) or (typed.to_int() is some(number) and 0 <= number <= @checks.size)
}

// Why the stage won't do what it was asked.
pub type Refusal =
  | unknown_performer(Text)
  | unknown_move(Text)
  | dropped_move(Text)
  | unknown_take(move: Text, number: Int)
  | rejected_take(move: Text, number: Size)
  | doubted_take(move: Text, number: Size, check_number: Int)
  | unknown_check(Text)
  | refit_of_cameras
  | performer_for_cameras
  | no_cast
  | no_such_time
  | unpaired_times
  | times_out_of_order
  | minutes_out_of_range(Text)
  | no_stage_hours

// What's wrong with a saved log that has one name for two moves, or for two performers.
pub type RepeatedName = move(Text) | performer(Text)

pub fn Stage.new() -> Stage {
  claim result.has_distinct_names()

  Stage {}
}

// Reads a saved log, which someone may have edited.
pub fn Stage.decode(contents: [u8]) -> Stage {
  claim if succeeds { result.has_distinct_names() }

  stage = json.decode_saved<Stage>(contents)
  if find_repeat(stage.moves.map(move => move.name)) is some(name) { fail RepeatedName.move(name) }
  if find_repeat(stage.departures.keys()) is some(name) { fail RepeatedName.performer(name) }
  stage
}

fn Stage.find_performer(self, typed: Str) -> Text? {
  key = unicode.name_key(typed)
  for performer, _ in @departures {
    if unicode.name_key(performer) == key { return performer }
  }

  none
}

// Returns the name as it was first written. An unknown name is refused, since a misspelled one
// would hide a take from that performer's marker faults.
pub fn Stage.performer(self, typed: Str) -> Text {
  claim succeeds == @has_performer(typed)
  claim if succeeds { @departures.has(result) and is_same_name(result, typed) }

  @find_performer(typed) else fail Refusal.unknown_performer(typed)
}

pub fn Stage.departure(self, performer: Str) -> Moment {
  @departures.get(performer) else panic("everyone in a cast has a departure")
}

fn Stage.cast(self, typed: [Text]) -> Cast {
  claim succeeds == (not typed.is_empty() and @has_performers(typed))
  claim if succeeds { is_named_by(result, typed) }
  claim if succeeds { result.all(performer => @departures.has(performer)) }

  cast_of(typed.map(name => @performer(name))) else fail Refusal.no_cast
}

fn Stage.find_move(self, typed: Str) -> Size? {
  key = unicode.name_key(typed)
  @moves.find_where(move => unicode.name_key(move.name) == key)
}

// An unknown move is refused, since a misspelled one would start its take numbers again from 1.
pub fn Stage.move_index(self, typed: Str) -> Size {
  claim succeeds == any move in @moves { is_same_name(move.name, typed) }
  claim if succeeds {
    result < @moves.size and is_same_name(@moves[result].name, typed)
  }

  @find_move(typed) else fail Refusal.unknown_move(typed)
}

// Adds a performer, or changes when one leaves. Returns the name as it was first written.
pub fn Stage.set_departure(edit self, typed: Name, leaves: Moment) -> Text {
  claim sets_departure(old self, self, typed, leaves)

  // allow(slow-guard): it reads one short name.
  name: Name = unicode.trim(typed)
  performer = @find_performer(name) else name
  @departures[performer] = leaves
  performer
}

// Adds a move, changes who is to perform it, or brings back one that was dropped. Returns its
// index.
pub fn Stage.plan_move(edit self, typed: Name, performers: [Text]) -> Size {
  cast = @cast(performers)
  name = unicode.trim(typed)
  if @find_move(name) is some(index) {
    @moves[index].cast = cast
    @moves[index].is_dropped = false
    return index
  }

  // allow(slow-guard): it reads one short name.
  @moves.push(Move(name, cast))
  @moves.size - 1
}

pub fn Stage.drop_move(edit self, index: Size) {
  require index < @moves.size

  @moves[index].is_dropped = true
}

// Logs a take, and returns its number. With no performers, it has the move's planned cast. With no
// `after`, it comes after every check.
pub fn Stage.log_take(
  edit self,
  index: Size,
  rating: Rating,
  performers: [Text],
  after: Numeral?,
  now: Moment,
) -> Size {
  require index < @moves.size
  claim succeeds
    == (not (old @moves[index].is_dropped) and @has_performers(performers) and @has_place(after))
  claim if succeeds {
    every earlier in old @moves[index].takes { earlier.number < result }
  }

  claim if succeeds {
    @moves[index].takes.last() is some(logged)
      and logged.number == result
      and logged.rating == rating
      and if after is some(typed) {
        typed.to_int() == logged.position
      } else {
        logged.position == @checks.size
      }
  }

  if @moves[index].is_dropped { fail Refusal.dropped_move(@moves[index].name) }
  cast = if performers.is_empty() { @moves[index].cast } else { @cast(performers) }
  position = if after is some(typed) { read_position(typed, @checks.size) } else { @checks.size }
  @moves[index].add_take(rating, cast, position, now)
}

// Corrects a take. With no performers, it keeps its cast. With no `after`, it keeps its place.
pub fn Stage.amend_take(
  edit self,
  index: Size,
  number: Int,
  rating: Rating,
  performers: [Text],
  after: Numeral?,
) {
  require index < @moves.size
  claim succeeds
    == (1 <= number <= @moves[index].takes.size
      and @has_performers(performers)
      and @has_place(after))
  claim if after is none { moves_keep_positions(old @moves, @moves) }

  move = @moves[index]
  if not (1 <= number <= move.takes.size) { fail Refusal.unknown_take(move.name, number) }
  recorded = move.takes[number - 1]
  cast = if performers.is_empty() { recorded.cast } else { @cast(performers) }
  position = if after is some(typed) {
    read_position(typed, @checks.size)
  } else {
    recorded.position
  }

  @moves[index].amend_take(number, rating, cast, position)
}

// Chooses the take to use for a move, or clears its choice. A take that couldn't be the pick is
// refused, so that it doesn't replace a choice that could.
pub fn Stage.choose_take(edit self, index: Size, number: Size?) {
  require index < @moves.size
  claim succeeds
    == (not @moves[index].is_dropped
      and if number is some(chosen) {
        1 <= chosen <= @moves[index].takes.size
          and is_usable(@moves[index].takes[chosen - 1], @checks)
      })

  // Nobody is told that they've chosen a take while another is used, and no other pick changes.
  claim if succeeds and number is not none { @moves[index].pick(@checks) == number }
  claim every other in 0..@moves.size {
    other == index or @moves[other].pick(@checks) == (old @moves)[other].pick(old @checks)
  }

  move = @moves[index]
  if move.is_dropped { fail Refusal.dropped_move(move.name) }
  if number is some(chosen) {
    recorded = move.takes.get(chosen - 1) else fail Refusal.unknown_take(move.name, chosen)
    if not recorded.rating.is_approved { fail Refusal.rejected_take(move.name, chosen) }
    if recorded.fault(@checks) is some(fault) {
      fail Refusal.doubted_take(move.name, chosen, fault + 1)
    }
  }

  @moves[index].choose(number)
}

pub spec fn Stage.can_log(self, equipment: Equipment, finding: Finding) -> Bool {
  match equipment {
    :cameras => finding is :passed | :failed
    :markers(performer) => @departures.has(performer)
  }
}

// Logs a check or a refit, and returns its index.
pub fn Stage.log_check(edit self, equipment: Equipment, finding: Finding, now: Moment) -> Size {
  proved require @can_log(equipment, finding)
  claim @checks == old @checks + [Check { equipment, finding, at: now }]

  @checks.push(Check { equipment, finding, at: now })
  @checks.size - 1
}

// Corrects what a check found, and whose markers it was of if a performer is named. It keeps its
// place among the takes, which logging it again wouldn't.
pub fn Stage.amend_check(edit self, number: Int, finding: Finding, performer: Text?) {
  claim if performer is none { keeps_equipment(old @checks, @checks) }

  if not (1 <= number <= @checks.size) { fail Refusal.unknown_check("{number}") }
  if @checks[number - 1].equipment is :cameras and finding is :routine_refit | :slipped_refit {
    fail Refusal.refit_of_cameras
  }

  if performer is some(typed) {
    if @checks[number - 1].equipment is :cameras { fail Refusal.performer_for_cameras }
    @checks[number - 1].equipment = :markers(@performer(typed))
  }

  @checks[number - 1].finding = finding
}

// Replaces any hours that the day had.
pub fn Stage.set_hours(edit self, date: time.Date, hours: Hours) { @hours[date] = hours }

pub fn Stage.clear_hours(edit self, date: time.Date) { _ = @hours.swap_remove(date) }

// Sets how long a move takes, and returns its index. With no move, it sets that for every move that
// has no time of its own.
pub fn Stage.set_minutes(edit self, typed: Numeral, move: Text?) -> Size? {
  claim if move is none {
    identical(@moves, old @moves)
  } else {
    @usual_minutes == old @usual_minutes
  }

  minutes = read_minutes(typed)
  index = move.map(name => @move_index(name))
  if index is some(at) { @moves[at].minutes = minutes } else { @usual_minutes = minutes }
  index
}

// Sets when a performer arrives. Returns the name as it was first written.
pub fn Stage.set_arrival(edit self, typed: Str, arrives: Moment) -> Text {
  claim succeeds == @has_performer(typed)

  performer = @performer(typed)
  @arrivals[performer] = arrives
  performer
}
