// The timetable for the remaining shots, and the moves that it has no room for.
import ./hours { Stretch }
import ./moves { Minutes }
import ./shots
import ./stage { Stage }

// `move` is an index into the stage's moves.
pub data Slot { move: Size, start: Moment }

// The slots are in order of time, and the moves that won't fit are in the list's order.
pub data Schedule { slots: List<Slot>, misfits: List<Size> }

// A move that's waiting for a slot. Its whole cast is here from `ready` until `deadline`.
data Job { move: Size, length: Duration, ready: Moment, deadline: Moment }

pub fn minutes_of(stage: Stage, move: Size) -> Minutes {
  stage.moves[move].minutes else stage.usual_minutes
}

fn job_for(stage: Stage, move: Size, now: Moment) -> Job {
  cast = stage.moves[move].cast
  var ready = now
  for performer in cast {
    if stage.arrivals.get(performer) is some(arrives) { ready = max(ready, arrives) }
  }

  Job {
    move,
    length: minutes_of(stage, move) * 1m,
    ready,
    deadline: shots.deadline_of(stage, cast),
  }
}

// Returns the position of the first job that can start at this time.
fn first_to_start(waiting: [Job], stretches: [Stretch], at: Moment) -> Size? {
  closes = try stretches.filter(stretch => stretch.from <= at).map(stretch => stretch.to).max()
  waiting.find_where(job => job.ready <= at and job.length <= min(closes, job.deadline) - at)
}

// If no job can start now, none can until a stretch begins or a cast is complete.
fn next_chance(waiting: [Job], stretches: [Stretch], at: Moment) -> Moment? {
  chances = stretches.map(stretch => stretch.from) + waiting.map(job => job.ready)
  chances.filter(chance => chance > at).min()
}

// At each free minute from `now`, starts the first move on the list that can be shot then.
pub fn plan(stage: Stage, now: Moment) -> Schedule {
  stretches = stage.hours.values().flat_map(day => day)
  order = shots.remaining(stage).flat_map(group => group.moves)
  var waiting = order.map(move => job_for(stage, move, now))
  var slots = List<Slot>(), at = now.round_up(1m)
  loop {
    if first_to_start(waiting, stretches, at) is some(position) {
      job = waiting.remove(position)
      slots.push(Slot { move: job.move, start: at })
      at += job.length
    } else {
      at = (next_chance(waiting, stretches, at) else break).round_up(1m)
    }
  }

  Schedule { slots, misfits: waiting.map(job => job.move) }
}
