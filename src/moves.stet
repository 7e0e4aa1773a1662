// Moves, their numbered takes, and the choice of which take to use.
import json { Json }
import ./checks { Check, find_fault, is_doubted }
import ./names { Cast, Name }

// The director's rating. Of two approved takes, the one with the higher rank is used.
pub table Rating | is_approved: Bool | rank: Int {
  best           | true              | 2
  ok             | true              | 1
  reject         | false             | 0
}

// `position` is the number of checks that came before this take was shot, which ties it to the
// calibration that it was shot under. `at` is when it was logged, which may be much later.
pub data Take { number: Size, rating: Rating, cast: Cast, position: Size, at: Moment }

// How long a move takes to shoot, with all of its takes.
pub type Minutes = Int where 1 <= it <= 600

pub type Move {
  pub readonly name: Name,
  pub cast: Cast,  // A take has its own cast too, since there may be a stand-in.
  pub readonly takes: List<Take> = [],
  pub is_dropped: Bool = false,       // It's no longer wanted, but its take numbers stay used.
  pub minutes: Minutes? = none,       // With none, it takes the stage's usual time.
  pub readonly chosen: Size? = none,  // the number of the take that the director wants to use
}
  claim every index, recorded in @takes { recorded.number == index + 1 }
  claim if @chosen is some(number) { 1 <= number <= @takes.size }

  // No take is removed or renumbered, so its number can't be given out again.
  claim every method { keeps_takes(old @takes, @takes) }
  claim every method except [amend_take] { keeps_ratings_and_casts(old @takes, @takes) }
  claim every method except [amend_take] { keeps_positions(old @takes, @takes) }

pub Move is Json

pub spec fn keeps_takes(before: [Take], after: [Take]) -> Bool {
  before.size <= after.size and every index in 0..before.size {
    after[index].number == before[index].number and after[index].at == before[index].at
  }
}

pub spec fn keeps_positions(before: [Take], after: [Take]) -> Bool {
  before.size <= after.size
    and every index in 0..before.size { after[index].position == before[index].position }
}

pub spec fn keeps_ratings_and_casts(before: [Take], after: [Take]) -> Bool {
  before.size <= after.size and every index in 0..before.size {
    after[index].rating == before[index].rating and after[index].cast == before[index].cast
  }
}

pub fn Move.new(name: Name, cast: Cast) -> Move { Move { name, cast } }

// Returns the new take's number.
pub fn Move.add_take(edit self, rating: Rating, cast: Cast, position: Size, at: Moment) -> Size {
  claim every earlier in old @takes { earlier.number < result }
  claim @takes == old @takes + [Take { number: result, rating, cast, position, at }]

  number = @takes.size + 1
  @takes.push(Take { number, rating, cast, position, at })
  number
}

// Corrects a take. It keeps its number, and the time when it was logged.
pub fn Move.amend_take(edit self, number: Size, rating: Rating, cast: Cast, position: Size) {
  require 1 <= number <= @takes.size

  @takes[number - 1].rating = rating
  @takes[number - 1].cast = cast
  @takes[number - 1].position = position
}

// Chooses the take to use, or clears the choice.
pub fn Move.choose(edit self, number: Size?) {
  require number is not some(chosen) or 1 <= chosen <= @takes.size

  @chosen = number
}

// Every take of this move has its place among these checks.
pub fn Move.has_takes_among(self, checks: [Check]) -> Bool {
  @takes.all(recorded => recorded.position <= checks.size)
}

// Returns the index of a check that casts doubt on this take, or none if it's free of doubt.
pub fn Take.fault(self, checks: [Check]) -> Size? {
  require @position <= checks.size

  find_fault(checks, @cast, @position)
}

pub spec fn is_usable(recorded: Take, checks: [Check]) -> Bool {
  recorded.rating is :best | :ok and not is_doubted(checks, recorded.cast, recorded.position)
}

pub spec fn has_usable_take(move: Move, checks: [Check]) -> Bool {
  any recorded in move.takes { is_usable(recorded, checks) }
}

// No usable take is rated higher than this one, or rated the same and numbered higher.
spec fn is_best_rated(recorded: Take, move: Move, checks: [Check]) -> Bool {
  every other in move.takes {
    if is_usable(other, checks) {
      if other.rating == recorded.rating {
        other.number <= recorded.number
      } else {
        other.rating is :ok
      }
    }
  }
}

// Returns the number of the take to use, or none if the move isn't finished. A chosen take is
// passed over for as long as it's rejected or in doubt.
pub fn Move.pick(self, checks: [Check]) -> Size? {
  require @has_takes_among(checks)

  // Whatever is chosen, no bad take finishes a move, and no move with a good one is shot again.
  claim (result is not none) == has_usable_take(self, checks)
  claim if result is some(number) {
    1 <= number <= @takes.size and is_usable(@takes[number - 1], checks)
  }

  claim if @chosen is some(chosen) and is_usable(@takes[chosen - 1], checks) {
    result == chosen
  } else {
    result is not some(number) or is_best_rated(@takes[number - 1], self, checks)
  }

  if @chosen is some(number)
      and @takes[number - 1].rating.is_approved
      and @takes[number - 1].fault(checks) is none {
    return number
  }

  @best_rated(checks)
}

// Returns the chosen take if it's being passed over.
pub fn Move.passed_over_choice(self, checks: [Check]) -> Take? {
  require @has_takes_among(checks)

  // A choice is either used or reported, and a take that could be used is never reported.
  claim if @chosen is some(number) { @pick(checks) == number or result == @takes[number - 1] }
  claim if result is some(passed_over) {
    @chosen == passed_over.number and not is_usable(passed_over, checks)
  }

  number = try @chosen
  if @pick(checks) == number { none } else { @takes[number - 1] }
}

// Returns the number of the take that the ratings alone would pick.
fn Move.best_rated(self, checks: [Check]) -> Size? {
  require @has_takes_among(checks)
  claim (result is not none) == has_usable_take(self, checks)
  claim if result is some(number) {
    1 <= number <= @takes.size and is_usable(@takes[number - 1], checks)
  }

  claim if result is some(number) { is_best_rated(@takes[number - 1], self, checks) }

  var picked: Size? = none, rank = 0
  for index, recorded in @takes {
    invariant if picked is some(number) { 1 <= number <= index }
    invariant if picked is some(number) {
      rank == @takes[number - 1].rating.rank
    } else {
      rank == 0
    }

    invariant every earlier in 0..index {
      if is_usable(@takes[earlier], checks) {
        picked is some(number)
          and (@takes[earlier].rating.rank < rank
            or (@takes[earlier].rating.rank == rank and earlier < number))
      }
    }

    if recorded.rating.is_approved
        and recorded.rating.rank >= rank
        and recorded.fault(checks) is none {
      (picked, rank) = (recorded.number, recorded.rating.rank)
    }
  }

  picked
}
