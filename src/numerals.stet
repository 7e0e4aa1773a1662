// Numbers as they were typed, and the ways in which the stage reads them.
import ./moves { Minutes }
import ./stage { Refusal }

// It stays as text until it's used, so that a fraction, or a number that no Int can hold, is
// refused by name like any other that's out of range.
pub type Numeral = Text where it.to_float() is not none, "has to be a number"

pub fn read_minutes(typed: Numeral) -> Minutes {
  if typed.to_int() is some(number) and Minutes.of(number) is some(minutes) { return minutes }
  fail Refusal.minutes_out_of_range(typed)
}

// Returns the position of a take that was shot after the check with this number, and before the
// next.
pub fn read_position(typed: Numeral, check_count: Size) -> Size {
  if typed.to_int() is some(number) and 0 <= number <= check_count { return number }
  fail Refusal.unknown_check(typed)
}
