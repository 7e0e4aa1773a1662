// The stretches of time in which the stage can shoot.
import time
import ./stage { Refusal }
import ./stage_time

pub data Stretch { from: Moment, to: Moment }

// One day's stretches. A day that has none isn't kept.
pub type Hours = List<Stretch>
  where is_day(it), "needs a stretch, and each time later than the last"

fn is_day(stretches: [Stretch]) -> Bool {
  stretches.size > 0
    and stretches.all(stretch => stretch.from < stretch.to)
    and every i in 1..stretches.size { stretches[i - 1].to < stretches[i].from }
}

// The times pair up, the clocks show each of them, and each is later than the last.
pub spec fn are_stage_hours(date: time.Date, times: [time.TimeOfDay]) -> Bool {
  opaque
  times.size % 2 == 0
    and (every time_of_day in times { stage_time.to_moment(date, time_of_day) is not none })
    and every i in 1..times.size {
      stage_time.to_moment(date, times[i - 1]) is some(earlier)
        and stage_time.to_moment(date, times[i]) is some(later)
        and earlier < later
    }
}

pub spec fn is_paired_from(stretches: [Stretch], date: time.Date, times: [time.TimeOfDay]) -> Bool {
  times.size == 2 * stretches.size and every i, stretch in stretches {
    stage_time.to_moment(date, times[2 * i]) == stretch.from
      and stage_time.to_moment(date, times[2 * i + 1]) == stretch.to
  }
}

// Pairs up the times of one day.
pub fn hours_of(date: time.Date, times: [time.TimeOfDay]) -> Hours {
  proved require not times.is_empty()
  claim succeeds == are_stage_hours(date, times)
  claim if succeeds { is_paired_from(result, date, times) }

  if times.size % 2 != 0 { fail Refusal.unpaired_times }

  var stretches = List<Stretch>()
  for pair in 0..times.size / 2 {
    invariant is_paired_from(stretches, date, times[..2 * pair])

    from = stage_time.to_moment(date, times[2 * pair]) else fail Refusal.no_such_time
    to = stage_time.to_moment(date, times[2 * pair + 1]) else fail Refusal.no_such_time
    stretches.push(Stretch { from, to })
  }

  prove every i in 0..times.size {
    stage_time.to_moment(date, times[i])
      == if i % 2 == 0 { stretches[i / 2].from } else { stretches[i / 2].to }
  }

  Hours.of(stretches) else fail Refusal.times_out_of_order
}
