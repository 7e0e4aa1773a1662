// The stretches of time in which the stage can shoot.
import time
import ./stage { Refusal }
import ./stage_time

pub data Stretch { from: Moment, to: Moment }

// One day's stretches. A day that has none isn't kept.
pub type Hours = List<Stretch>
  where is_day(it), "needs a stretch, and each time later than the last"

fn is_day(stretches: [Stretch]) -> Bool {
  stretches.size > 0
    and stretches.all(stretch => stretch.from < stretch.to)
    and every i in 1..stretches.size { stretches[i - 1].to < stretches[i].from }
}

// Pairs up the times of one day. Returns none if there are no times.
pub fn hours_of(date: time.Date, times: [time.TimeOfDay]) -> Hours? {
  if times.is_empty() { return none }
  if times.size % 2 != 0 { fail Refusal.unpaired_times }

  var stretches = List<Stretch>()
  for pair in 0..times.size / 2 {
    from = stage_time.to_moment(date, times[2 * pair]) else fail Refusal.no_such_time
    to = stage_time.to_moment(date, times[2 * pair + 1]) else fail Refusal.no_such_time
    stretches.push(Stretch { from, to })
  }

  Hours.of(stretches) else fail Refusal.times_out_of_order
}
