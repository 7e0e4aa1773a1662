// The timetable for the remaining shots, and the moves that it has no room for.
import ./hours { Stretch }
import ./moves { Minutes }
import ./shots { is_remaining }
import ./stage { Stage }

const micros_per_minute = 60_000_000

// No Moment is later than this many microseconds from 1970.
const last_moment_micros = 1 << 59

// `move` is an index into the stage's moves.
pub data Slot { move: Size, start: Moment, end: Moment }

// The slots are in order of time, and the moves that won't fit are in the list's order.
pub data Schedule { slots: List<Slot>, misfits: List<Size> }

// A move that's waiting for a slot. Its whole cast is here from `ready` until `deadline`.
data Job { move: Size, length: Duration, ready: Moment, deadline: Moment }

pub fn minutes_of(stage: Stage, move: Size) -> Minutes {
  stage.moves[move].minutes else stage.usual_minutes
}

spec fn length_of(stage: Stage, move: Size) -> Duration {
  if stage.moves.get(move)?.minutes is some(own) { own * 1m } else { stage.usual_minutes * 1m }
}

// The move's whole planned cast has arrived by `start`, and nobody leaves before it ends.
spec fn has_cast(stage: Stage, move: Size, start: Moment) -> Bool {
  move < stage.moves.size and every performer in stage.moves[move].cast {
    (stage.arrivals.get(performer) is not some(arrives) or arrives <= start)
      and stage.departures.get(performer) is some(leaves)
      and length_of(stage, move) <= leaves - start
  }
}

spec fn lies_within(stretches: [Stretch], start: Moment, length: Duration) -> Bool {
  any stretch in stretches { stretch.from <= start and length <= stretch.to - start }
}

spec fn can_shoot(stage: Stage, move: Size, start: Moment) -> Bool {
  has_cast(stage, move, start)
    and any _, day in stage.hours { lies_within(day, start, length_of(stage, move)) }
}

spec fn is_minute_from(now: Moment, at: Moment) -> Bool {
  now <= at and at.micros() % micros_per_minute == 0
}

spec fn can_start(job: Job, stretches: [Stretch], at: Moment) -> Bool {
  job.ready <= at and job.length <= job.deadline - at and lies_within(stretches, at, job.length)
}

fn job_for(stage: Stage, move: Size, now: Moment) -> Job {
  proved require move < stage.moves.size
  claim result.move == move and result.length == length_of(stage, move)
  claim every at: Moment {
    if now <= at {
      has_cast(stage, move, at) == (result.ready <= at and result.length <= result.deadline - at)
    }
  }

  cast = stage.moves[move].cast
  var ready = now
  for index, performer in cast {
    invariant every member in cast[..index] {
      stage.arrivals.get(member) is not some(arrives) or arrives <= ready
    }

    if stage.arrivals.get(performer) is some(arrives) { ready = max(ready, arrives) }
  }

  Job {
    move,
    length: minutes_of(stage, move) * 1m,
    ready,
    deadline: shots.deadline_of(stage, cast),
  }
}

// Returns the position of the first job that can start at this time.
fn first_to_start(waiting: [Job], stretches: [Stretch], at: Moment) -> Size? {
  claim if result is some(first) {
    first < waiting.size and can_start(waiting[first], stretches, at)
  }

  claim every position, job in waiting {
    if can_start(job, stretches, at) { result is some(first) and first <= position }
  }

  closes = try stretches.filter(stretch => stretch.from <= at).map(stretch => stretch.to).max()
  waiting.find_where(job => job.ready <= at and job.length <= min(closes, job.deadline) - at)
}

// If no job can start now, none can until a stretch begins or a cast is complete.
fn next_chance(waiting: [Job], stretches: [Stretch], at: Moment) -> Moment? {
  claim if result is some(next) { at < next }
  claim every job in waiting {
    every later: Moment {
      if at <= later and can_start(job, stretches, later) and not can_start(job, stretches, at) {
        result is some(next) and next <= later
      }
    }
  }

  chances = stretches.map(stretch => stretch.from) + waiting.map(job => job.ready)
  chances.filter(chance => chance > at).min()
}

// The move has started by this minute, or the stage is taken, either by a move that started earlier
// or by one that's ahead of it on the list.
spec fn is_fair_to(slots: [Slot], order: [Size], move: Size, minute: Moment) -> Bool {
  any slot in slots {
    slot.start <= minute
      and (slot.move == move
        or (minute < slot.end
          and (slot.start < minute or rank(order, slot.move) < rank(order, move))))
  }
}

spec fn rank(order: [Size], move: Size) -> Int { order.find(move) else order.size }

spec fn are_apart(slots: [Slot]) -> Bool {
  every i in 0..slots.size {
    every j in 0..i { slots[j].end <= slots[i].start }
  }
}

spec fn is_slot_for(slot: Slot, job: Job, stretches: [Stretch]) -> Bool {
  slot.move == job.move
    and slot.end - slot.start == job.length
    and can_start(job, stretches, slot.start)
}

// The jobs are in the list's order, and the stretches may be in any.
fn assign_slots(jobs: [Job], stretches: [Stretch], now: Moment) -> Schedule {
  spec order = jobs.map(job => job.move)
  proved require every job in jobs {
    job.length > 0s and job.length.micros() % micros_per_minute == 0
  }

  proved require every i in 0..jobs.size {
    every j in 0..i { jobs[j].move != jobs[i].move }
  }

  claim every slot in result.slots {
    is_minute_from(now, slot.start) and any job in jobs { is_slot_for(slot, job, stretches) }
  }

  claim are_apart(result.slots)
  claim every move: Size {
    result.slots.count(slot => slot.move == move) + result.misfits.count(other => other == move)
      == order.count(other => other == move)
  }

  claim every job in jobs {
    every minute: Moment {
      if is_minute_from(now, minute) and can_start(job, stretches, minute) {
        is_fair_to(result.slots, order, job.move, minute)
      }
    }
  }

  // A failed check works out the schedule before it's saved, so this mustn't hang.
  claim terminates

  var waiting = copy jobs, slots = List<Slot>(), at = now.round_up(1m)
  loop {
    decreases (waiting.size, last_moment_micros - at.micros())

    // Rounding up stops at the last Moment that there is, when nothing can start.
    invariant now <= at
      and (at.micros() % micros_per_minute == 0 or at.micros() == last_moment_micros)
    invariant every job in waiting { jobs.has(job) }
    invariant every slot in slots {
      slot.start < slot.end <= at
        and is_minute_from(now, slot.start)
        and any job in jobs { is_slot_for(slot, job, stretches) }
    }

    invariant are_apart(slots)
    invariant every move: Size {
      slots.count(slot => slot.move == move) + waiting.count(job => job.move == move)
        == order.count(other => other == move)
    }

    invariant every i in 0..waiting.size {
      every j in 0..i { rank(order, waiting[j].move) < rank(order, waiting[i].move) }
    }

    invariant every job in jobs {
      waiting.has(job) or any slot in slots { slot.move == job.move }
    }

    invariant every job in jobs {
      every minute: Moment {
        if minute < at and is_minute_from(now, minute) and can_start(job, stretches, minute) {
          is_fair_to(slots, order, job.move, minute)
        }
      }
    }

    if first_to_start(waiting, stretches, at) is some(position) {
      job = waiting.remove(position)
      slots.push(Slot { move: job.move, start: at, end: at + job.length })
      at += job.length
    } else {
      at = (next_chance(waiting, stretches, at) else break).round_up(1m)
    }
  }

  Schedule { slots, misfits: waiting.map(job => job.move) }
}

// At each free minute from `now`, starts the first move on the list that can be shot then.
pub fn plan(stage: Stage, now: Moment) -> Schedule {
  // A move is shot whole within one stretch, while its cast is here, and overlaps no other.
  claim every slot in result.slots {
    is_minute_from(now, slot.start)
      and slot.end - slot.start == length_of(stage, slot.move)
      and can_shoot(stage, slot.move, slot.start)
  }

  claim are_apart(result.slots)

  // Every move on the list is scheduled or reported, once, and no other move is.
  claim every move: Size {
    result.slots.count(slot => slot.move == move) + result.misfits.count(other => other == move)
      == if is_remaining(stage, move) { 1 } else { 0 }
  }

  // No move is passed over at a free minute when it could be shot, except for one that's ahead of
  // it.
  claim every move in shots.in_order(stage) {
    every minute: Moment {
      if is_minute_from(now, minute) and can_shoot(stage, move, minute) {
        is_fair_to(result.slots, shots.in_order(stage), move, minute)
      }
    }
  }

  jobs = shots.in_order(stage).map(move => job_for(stage, move, now))
  assign_slots(jobs, stretches_of(stage), now)
}

fn stretches_of(stage: Stage) -> List<Stretch> {
  claim every stretch in result {
    any _, day in stage.hours { day.has(stretch) }
  }

  claim every _, day in stage.hours {
    every stretch in day { result.has(stretch) }
  }

  stage.hours.values().flat_map(day => day)
}
