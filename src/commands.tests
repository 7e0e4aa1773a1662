// Compares what the commands print with a model that's written from SPEC.md's words. Where the code
// looks outward from a take for a fault, the model goes through the day, and marks takes as it
// goes.
import json

type Person = ana | mere | tama
type MoveName = walk | duel
type Hour = Int where 1 <= it <= 3
type Nth = Int where 0 <= it <= 5
data People { lead: Person, partner: Person }

type Step =
  | plan(MoveName, People)
  | drop(MoveName)
  | leave(Person, Hour)
  | shoot(MoveName, Rating, People)
  | amend(Nth, Rating, People)
  | check(Person?, Correction)
  | amend_check(Nth, Correction)

fn People.names(self) -> List<Text> {
  Person.all.filter(person => person == @lead or person == @partner).map(person => "{person.name}")
}

data ModelTake {
  move: MoveName,
  number: Int,
  rating: Rating,
  people: People,
  is_doubted: Bool = false,
}

// A check with no person is of the cameras.
data ModelCheck { person: Person?, result: Correction }

// Each event has its index among the takes or the checks.
type Event = shot(Size) | checked(Size)

type Model {
  hours: Map<Text, Int> = Map(),
  casts: Map<MoveName, People> = Map(),  // A dropped move has none.
  takes: List<ModelTake> = [],
  checks: List<ModelCheck> = [],
  events: List<Event> = [],
}

fn Model.marked_takes(self) -> List<ModelTake> {
  var takes = copy @takes
  watched: List<Person?> = [none, Person.ana, Person.mere, Person.tama]
  for person in watched {
    var since_good = List<Size>(), is_faulty = false
    for event in @events {
      match event {
        :shot(index) => if person is none
            or takes[index].people.lead == person
            or takes[index].people.partner == person {
          since_good.push(index)
        }
        :checked(index) => if @checks[index].person == person {
          found = @checks[index].result
          if found is :fail | :slipped { is_faulty = true }
          if is_faulty {
            for at in since_good { takes[at].is_doubted = true }
          }

          if found is :pass | :routine | :slipped {
            since_good.clear()
            is_faulty = false
          }
        }
      }
    }

    if is_faulty {
      for at in since_good { takes[at].is_doubted = true }
    }
  }

  takes
}

fn Model.pick(self, move: MoveName) -> Int? {
  sound = @marked_takes().filter(shot => shot.move == move and not shot.is_doubted)
  best =
    sound.last_where(shot => shot.rating is :best) else sound.last_where(shot => shot.rating is :ok)
  best?.number
}

fn Model.picks(self) -> List<Text> {
  MoveName.all.filter_map(move => if @casts.has(move) {
    "{move.name} take {try @pick(move)}"
  } else {
    none
  })
}

// The list's headings and moves, in order.
fn Model.outline(self) -> List<Text> {
  var left = List<(Int, List<Text>, Int)>()
  for index, move in MoveName.all {
    cast = (@casts.get(move) else continue).names()
    deadline = cast.map(name => @hours.get(name) else panic("everyone has an hour")).sorted()[0]
    if @pick(move) is none { left.push((deadline, cast, index)) }
  }

  var lines = List<Text>()
  for (_, cast, index) in left.sorted() {
    lines.push_unique(cast.join(" + "))
    lines.push(MoveName.all[index].name)
  }

  lines
}

// Runs a command line on a stage that has been saved and read back.
fn run(edit stage: Stage, line: Str) -> Text {
  stage = json.decode_saved<Stage>(json.encode(stage))
  apply(edit stage, cli.parse<Command>("retake", line.words().list()), Moment.epoch())
}

fn outline_of(list: Str) -> List<Text> {
  list.lines().filter_map(line => if line.contains(" (") {
    "{line.cut_text(" (").0}"
  } else if line.contains("next take") {
    "{try line.words().first()}"
  } else {
    none
  })
}

fn check_line(person: Person?, result: Correction) -> Text? {
  match (person, result) {
    (none, :pass | :fail) => "cameras {result.name}"
    (some(who), :pass | :fail) => "markers {who.name} {result.name}"
    (some(who), :routine | :slipped) => "refit {who.name} {result.name}"
    else => none
  }
}

fn Model.follow(edit self, edit stage: Stage, step: Step) {
  match step {
    :plan(move, people) => {
      @casts[move] = people
      _ = run(edit stage, "move {move.name} {people.lead.name} {people.partner.name}")
    }
    :drop(move) => {
      _ = @casts.swap_remove(move)
      _ = run(edit stage, "drop {move.name}")
    }
    :leave(person, hour) => {
      @hours[person.name] = hour
      _ = run(edit stage, "performer {person.name} 2027-01-12 0{hour}:00")
    }
    :shoot(move, rating, people) => {
      line = "take {move.name} {rating.name} {people.names().join(" ")}"
      if not @casts.has(move) {
        expect run(edit stage, line) fails Refusal.dropped_move(_)
        return
      }

      number = @takes.count(shot => shot.move == move) + 1
      @events.push(:shot(@takes.size))
      @takes.push(ModelTake { move, number, rating, people })
      expect run(edit stage, line).starts_with("{move.name} take {number}:")
    }
    :amend(nth, rating, people) => {
      edit shot = @takes.get(nth) else return
      (shot.rating, shot.people) = (rating, people)
      _ = run(
        edit stage,
        "amend {shot.move.name} {shot.number} {rating.name} {people.names().join(" ")}",
      )
    }
    :check(person, result) => {
      _ = run(edit stage, check_line(person, result) else return)
      @events.push(:checked(@checks.size))
      @checks.push(ModelCheck { person, result })
    }
    :amend_check(nth, result) => {
      edit check = @checks.get(nth) else return
      line = "amend-check {nth + 1} {result.name}"
      if check.person is none and result is :routine | :slipped {
        expect run(edit stage, line) fails Refusal.refit_of_cameras
        return
      }

      check.result = result
      _ = run(edit stage, line)
    }
  }
}

test "the numbers, the picks and the list match the model after every step" (steps: List<Step>) {
  var stage = Stage(), model = Model {}
  for person in Person.all { model.follow(edit stage, :leave(person, 2)) }
  for move in MoveName.all {
    model.follow(edit stage, :plan(move, People { lead: :mere, partner: :mere }))
  }

  for step in steps {
    model.follow(edit stage, step)
    picks = run(edit stage, "picks")
      .lines()
      .filter(line => line.contains("take"))
      .map(line => line.words().list()[..3].join(" "))
    expect picks == model.picks()
    expect outline_of(run(edit stage, "list")) == model.outline()
  }
}
