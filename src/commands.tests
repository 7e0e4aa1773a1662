// Compares what the commands print with a model of the rules in README.md and NOTES.md. Where the
// code looks outward from a take for a fault, the model goes through the day, and marks takes as it
// goes. It mustn't use the code's rules or wording, however alike they look, or one slip would
// change both.
import json
import random

// --- The steps of a day, and how their parts are typed and printed ---

type Person = ana | mere | tama

// These are planned in this order, which isn't that of their names.
type MoveName = walk | duel | haka | crawl
type Hour = Int where 1 <= it <= 3

// Chooses a take or a check, by counting round those that there are.
type Nth = Int where 0 <= it < 40

// A time of day in fives of minutes, from before the clock's first hour until after its last.
type Tick = Int where 10 <= it <= 40

// How long a move takes. It's refused if it's 0.
type Length = Int where 0 <= it <= 60

// The clock and the departures stay on the first of these days.
type Day = tuesday | wednesday

// A cast as it's typed: in any order, and perhaps with repeats.
type People = List<Person> where 1 <= it.size <= 3

// A take or an amendment with no People doesn't name its cast, and one with no `after` doesn't say
// when it was shot.
type Step =
  | plan(MoveName, People)
  | drop(MoveName)
  | leave(Person, Hour)
  | set_clock(Hour)  // It may go backward.
  | shoot(MoveName, Rating, People?, after: Nth?)
  | amend(Nth, Rating, People?, after: Nth?)
  | check(Person?, Correction)
  | amend_check(Nth, Correction, given_to: Person?)
  | choose(MoveName, Nth?)
  | set_hours(Day, List<Tick>)  // With no times, it clears the day.
  | set_minutes(Length, MoveName?)
  | arrive(Person, Tick)

fn members(people: [Person]) -> List<Person> { Person.all.filter(person => people.has(person)) }

fn names(people: [Person], separator: Str) -> Text {
  people.map(person => "{person.name}").join(separator)
}

// The names were added in lower case.
fn typed(people: People?) -> Text { names(people else return "", " ").upper_ascii() }

fn clock_text(hour: Int) -> Text { "Tue 12 Jan 2027 0{hour}:00" }

// The model's minutes count from the midnight that starts Tuesday.
fn minute_of(day: Day, tick: Tick) -> Int { Int(day) * 1440 + tick * 5 }

fn time_text(minute: Int) -> Text {
  "{(minute % 1440 / 60).zero_pad(2)}:{(minute % 60).zero_pad(2)}"
}

fn day_text(day: Day) -> Text {
  if day is :tuesday { "Tue 12 Jan 2027" } else { "Wed 13 Jan 2027" }
}

fn typed_day(day: Day) -> Text { "2027-01-{12 + Int(day)}" }

fn moment_text(minute: Int) -> Text { "{day_text(Day.all[minute / 1440])} {time_text(minute)}" }

fn moves_text(count: Int) -> Text {
  if count == 1 { "1 move" } else { "{count} moves" }
}

// Here and below, no person stands for the cameras.
fn equipment_text(person: Person?) -> Text { "{(person else return "the cameras").name}'s markers" }

// --- What the model keeps, and how it works out doubt and picks ---

data ModelTake {
  move: MoveName,
  number: Int,
  rating: Rating,
  cast: List<Person>,
  hour: Int,
  calibrations: List<(Person?, Int)> = [],  // the numbers of the good checks that it was shot under
  faults: List<Int> = [],                   // the numbers of the checks that put it in doubt
  unchecked: List<Person?> = [],            // the equipment that nobody has looked at since
}

fn ModelTake.equipment(self) -> List<Person?> {
  var used: List<Person?> = [none]
  for person in @cast { used.push(person) }
  used
}

fn numbers_text(takes: [ModelTake]) -> Text {
  (if takes.size == 1 { "take " } else { "takes " }) + takes.map(shot => "{shot.number}").join(", ")
}

fn ModelTake.calibrations_text(self) -> Text {
  @equipment()
    .map(person => {
      label = if person is some(who) { who.name } else { "cameras" }
      found = @calibrations.first_where(pair => pair.0 == person) else return "{label} unchecked"
      "{label} #{found.1}"
    })
    .join(", ")
}

data ModelCheck { person: Person?, result: Correction, hour: Int }

fn ModelCheck.text(self) -> Text {
  what = equipment_text(@person)
  match @result {
    :pass => "{what} passed"
    :fail => "{what} FAILED"
    :routine => "{what} were refitted"
    :slipped => "{what} had SLIPPED, and were refitted"
    :void => "void (it was for {what})"
  }
}

// Each event has its index among the takes or the checks.
type Event = shot(Size) | checked(Size)

type Model {
  clock: Int = 1,
  departures: Map<Person, Int> = Map(),  // the hour at which each leaves
  casts: Map<MoveName, List<Person>> = Map(),
  dropped: Set<MoveName> = Set(),
  takes: List<ModelTake> = [],
  choices: Map<MoveName, Int> = Map(),
  checks: List<ModelCheck> = [],
  events: List<Event> = [],  // in the order in which they happened, whenever they were logged
  stretches: List<(Int, Int)> = [],
  minutes: Map<MoveName, Int> = Map(),
  usual_minutes: Int = 5,
  arrivals: Map<Person, Int> = Map(),
}

// Rewrites the day as if the take at `index` had been logged on time, just after this check.
fn Model.backdate(edit self, index: Size, check_number: Int) {
  @events.retain(event => event != :shot(index))
  check = @events.find_where(event => event is :checked(at) and at + 1 == check_number)
  @events.insert(if check is some(at) { at + 1 } else { 0 }, :shot(index))
}

// Goes through the day from its start, once for each piece of equipment, and marks the takes.
fn Model.mark_takes(edit self) {
  for edit shot in @takes {
    (shot.calibrations, shot.faults, shot.unchecked) = ([], [], [])
  }

  watched: List<Person?> = [none, Person.ana, Person.mere, Person.tama]
  for person in watched {
    var since_good = List<Size>(), since_any = List<Size>(), faults = List<Int>()
    var last_good: Int? = none
    for event in @events {
      match event {
        :shot(index) => if @takes[index].equipment().has(person) {
          @takes[index].faults.extend(faults)
          if last_good is some(number) { @takes[index].calibrations.push((person, number)) }
          since_good.push(index)
          since_any.push(index)
        }
        :checked(index) => if @checks[index].person == person {
          found = @checks[index].result
          if found is :fail | :slipped {
            faults.push(index + 1)
            for at in since_good { @takes[at].faults.push(index + 1) }
          }

          if found is :pass | :routine | :slipped {
            (since_good, faults, last_good) = ([], [], index + 1)
          }

          if found is not :void { since_any.clear() }
        }
      }
    }

    for at in since_any { @takes[at].unchecked.push(person) }
  }
}

fn Model.takes_of(self, move: MoveName) -> List<ModelTake> {
  @takes.filter(shot => shot.move == move)
}

fn Model.is_chosen(self, shot: ModelTake) -> Bool { @choices.get(shot.move) == shot.number }

fn Model.pick(self, move: MoveName) -> ModelTake? {
  sound = @takes_of(move).filter(shot => shot.faults.is_empty())
  sound.first_where(shot => @is_chosen(shot) and shot.rating is not :reject)
    else sound.last_where(shot => shot.rating is :best)
    else sound.last_where(shot => shot.rating is :ok)
}

// --- The answers that the model expects ---

// The lines for those of these moves that have a choice, but can't use it.
fn Model.choice_lines(self, moves: [MoveName]) -> List<Text> {
  moves.filter_map(move => {
    shot = try @takes_of(move).first_where(other => @is_chosen(other))
    if @pick(move) == shot { return none }
    state = if shot.rating is :reject { "rejected" } else { "in doubt" }
    "{move.name}'s chosen take {shot.number} is {state}."
  })
}

// The moves that haven't been dropped, or those of them that need one performer.
fn Model.wanted(self, performer: Person?) -> List<MoveName> {
  MoveName.all.filter(
    move => not @dropped.has(move) and (performer is not some(who) or @casts[move].has(who))
  )
}

fn Model.heading(self, cast: [Person], deadline: Int) -> Text {
  first = cast.filter(person => @departures[person] == deadline)
  who = if first == cast { "" } else { names(first, " and ") + " " }
  verb = if @clock >= deadline {
    "ALREADY LEFT"
  } else if first.size > 1 {
    "leave"
  } else {
    "leaves"
  }

  "{names(cast, " + ")} ({who}{verb} {clock_text(deadline)})"
}

fn Model.deadline(self, move: MoveName) -> Int {
  @casts[move].map(person => @departures[person]).sorted()[0]
}

fn Model.in_order(self, moves: [MoveName]) -> List<MoveName> {
  moves.sorted_by(move => (@deadline(move), @casts[move].map(person => Int(person)), Int(move)))
}

// Lists these unfinished moves under their casts.
fn Model.shot_lines(self, moves: [MoveName]) -> List<Text> {
  var lines = List<Text>()
  for move in @in_order(moves) {
    takes = @takes_of(move)
    lost = takes.filter(shot => shot.rating is not :reject and not shot.faults.is_empty())
    reason = match (takes.size, lost.size) {
      (0, _) => "not shot yet"
      (_, 0) => "no approved take"
      else => "RESHOOT: doubt on {numbers_text(lost)}"
    }

    lines.push_unique(@heading(@casts[move], @deadline(move)))
    lines.push("{move.name} next take {takes.size + 1} {reason}")
  }

  lines
}

// The checks that are still worth making, in the order in which the finished moves first need them.
fn Model.reminder(self, performer: Person?) -> List<Text> {
  needed = @wanted(none)
    .filter_map(move => @pick(move))
    .filter(shot => performer is not some(who) or (@casts[shot.move] + shot.cast).has(who))
    .flat_map(shot => shot.unchecked)
    .filter(person => person is not some(who) or who == performer or @departures[who] > @clock)
  var lines = List<Text>()
  for person in needed {
    lines.push_unique(
      "Check these before anyone leaves, since a fault could still reopen finished moves:"
    )
    lines.push_unique(
      "{equipment_text(person)} {moves_text(needed.count(other => other == person))}"
    )
  }

  lines
}

fn Model.list(self, performer: Person?) -> List<Text> {
  left = @wanted(performer).filter(move => @pick(move) is none)
  count = if left.is_empty() { "Nothing is" } else { moves_text(left.size) }
  scope = if performer is some(who) { " with {who.name}" } else { "" }
  theirs = @wanted(none).filter(
    move => performer is not some(who)
      or @casts[move].has(who)
      or @takes_of(move).any(shot => @is_chosen(shot) and shot.cast.has(who))
  )
  @shot_lines(left)
    + ["{count} left to shoot{scope}."]
    + @wont_fit_line(left, @clock * 60)
    + @choice_lines(theirs)
    + @reminder(performer)
}

fn Model.hours_line(self, day: Day) -> Text {
  spans = @stretches
    .filter(((from, _)) => from / 1440 == Int(day))
    .map(((from, to)) => "{time_text(from)}-{time_text(to)}")
  if spans.is_empty() { return "No stage hours on {day_text(day)}." }
  "Stage hours on {day_text(day)}: {spans.join(", ")}."
}

fn Model.length(self, move: MoveName) -> Int { @minutes.get(move) else @usual_minutes }

fn Model.can_shoot(self, move: MoveName, minute: Int) -> Bool {
  end = minute + @length(move)
  @stretches.any(((from, to)) => from <= minute and end <= to)
    and @casts[move].all(
      person => (@arrivals.get(person) else 0) <= minute and end <= @departures[person] * 60
    )
}

// Tries each minute until the last departure, where the code skips to the next that could matter.
// Returns the rows of the timetable, and the moves that were never placed.
fn Model.place_moves(self, start: Int) -> (List<Text>, List<MoveName>) {
  var waiting = @in_order(@wanted(none).filter(move => @pick(move) is none))
  var rows = List<Text>(), free = start
  for minute in start..3 * 60 {
    if minute < free { continue }
    move = waiting.remove(waiting.find_where(next => @can_shoot(next, minute)) else continue)
    rows.push("{moment_text(minute)} {move.name} {@length(move)} min {names(@casts[move], " + ")}")
    free = minute + @length(move)
  }

  (rows, waiting)
}

// The line that follows a count of these moves.
fn Model.wont_fit_line(self, counted: [MoveName], start: Int) -> List<Text> {
  (_, misfits) = @place_moves(start)
  lost = counted.filter(move => misfits.has(move))
  if @stretches.is_empty() or lost.is_empty() { return [] }
  ["{moves_text(lost.size)} WON'T FIT in the schedule ({lost.sum(move => @length(move))} min)."]
}

fn Model.schedule(self, start: Int) -> List<Text> {
  then = Model { ..self, clock: start / 60 }
  (rows, misfits) = @place_moves(start)
  var lines = rows
  if not misfits.is_empty() { lines += ["These WON'T FIT:"] + then.shot_lines(misfits) }
  left = rows.size + misfits.size
  count = if left == 0 { "Nothing is" } else { moves_text(left) }
  lines
    + ["{count} left to shoot."]
    + @wont_fit_line(misfits, start)
    + @choice_lines(@wanted(none))
    + then.reminder(none)
}

fn Model.picks(self) -> List<Text> {
  lines = @wanted(none).filter_map(move => @pick(move)).map(shot => {
    row = "{shot.move.name} take {shot.number} {shot.rating.name} {shot.calibrations_text()}"
    if @is_chosen(shot) { "{row} chosen" } else { row }
  })

  lines + ["{moves_text(lines.size)} finished."] + @choice_lines(@wanted(none))
}

fn Model.standing(self, move: MoveName) -> List<Text> {
  if @dropped.has(move) { return ["{move.name} is dropped."] }
  line = match @pick(move) {
    none => "{move.name} is still to shoot."
    some(shot) if @is_chosen(shot) => "{move.name} is finished, with take {shot.number} (chosen)."
    some(shot) => "{move.name} is finished, with take {shot.number}."
  }

  [line] + @choice_lines([move])
}

fn Model.check_history(self) -> List<Text> {
  if @checks.is_empty() { return ["No checks have been logged."] }
  List.filled_by(@checks.size, i => "#{i + 1} {clock_text(@checks[i].hour)} {@checks[i].text()}")
}

// What logging or amending the check at `index` prints, where `before` is the model as it was.
fn Model.check_answer(self, before: Model, index: Size) -> List<Text> {
  check = @checks[index]
  var lines: List<Text> = ["Check {index + 1}: {check.text()}."]
  latest = @checks.last_where(other => other.person == check.person and other.result is not :void)
  if latest?.result is some(:fail) {
    lines.push(
      "New takes with {equipment_text(check.person)} are in doubt until a good check is logged."
    )
  }

  changes = @wanted(none).filter_map(move => @change_line(before, move))
  if changes.is_empty() { return lines }

  left = @wanted(none).filter(move => @pick(move) is none)
  total = if left.is_empty() {
    "Nothing is left to shoot."
  } else {
    "{moves_text(left.size)} left to shoot in all."
  }

  lines
    + changes
    + @shot_lines(left.filter(move => before.pick(move) is not none))
    + [total]
    + @wont_fit_line(left, @clock * 60)
    + @choice_lines(@wanted(none).filter(move => @change_line(before, move) is not none))
}

// The line that ends the answer to a fault in this equipment, if one is logged now. It goes through
// the day, and counts the takes with that equipment on each side of its latest check.
fn Model.shield_line(self, person: Person?) -> List<Text> {
  var latest: Size? = none, earlier = 0, later = 0
  for event in @events {
    match event {
      :shot(index) => if @takes[index].equipment().has(person) { later += 1 }
      :checked(index) => if @checks[index].person == person and @checks[index].result is not :void {
        (latest, earlier, later) = (index, earlier + later, 0)
      }
    }
  }

  index = latest else return []
  if @checks[index].result is :fail | :slipped or earlier == 0 or later > 0 { return [] }
  ["This doesn't reach takes before check {index + 1}. If that check was wrong, use amend-check."]
}

// Says which of a move's takes a check has put in doubt or cleared, if any, and what to use now.
fn Model.change_line(self, before: Model, move: MoveName) -> Text? {
  was_sound = before.takes_of(move).map(shot => shot.faults.is_empty())
  doubted =
    @takes_of(move).filter(shot => was_sound[shot.number - 1] and not shot.faults.is_empty())
  cleared =
    @takes_of(move).filter(shot => not was_sound[shot.number - 1] and shot.faults.is_empty())
  change = match (doubted.size, cleared.size) {
    (0, 0) => return none
    (_, 0) => "doubt on {numbers_text(doubted)}"
    (0, _) => "{numbers_text(cleared)} cleared"
    else => "doubt on {numbers_text(doubted)}; {numbers_text(cleared)} cleared"
  }

  outcome = match (before.pick(move)?.number, @pick(move)?.number) {
    (none, none) => "still to shoot"
    (some(_), none) => "RESHOOT"
    (some(was), some(number)) if was == number => "keeps take {number}"
    (_, some(number)) if doubted.is_empty() => "now uses take {number}"
    (_, some(number)) => "falls back to take {number}"
  }

  mark = if @pick(move) is some(shot) and @is_chosen(shot) { " (chosen)" } else { "" }
  "{move.name} {change} {outcome}{mark}"
}

// --- Following a step, and comparing its answer ---

// Runs a command line, and returns the lines that it prints, without blank ones or padding.
fn Model.run(self, edit stage: Stage, line: Str) -> List<Text> {
  now = time.parse("2027-01-12T0{@clock}:00:00+13:00") else panic("that's a time")
  printed = apply(edit stage, cli.parse<Command>("retake", line.words().list()), now)
  printed.lines().filter(row => not row.is_blank()).map(row => row.words().list().join(" "))
}

// Takes a step in the model and on the stage, and then saves the stage and reads it back.
fn Model.follow(edit self, edit stage: Stage, step: Step) {
  match step {
    :plan(move, people) => @follow_plan(edit stage, move, people)
    :drop(move) => @follow_drop(edit stage, move)
    :leave(person, hour) => @follow_leave(edit stage, person, hour)
    :set_clock(hour) => @clock = hour
    :shoot(move, rating, people, nth_place) =>
      @follow_shoot(edit stage, move, rating, people, nth_place)
    :amend(nth, rating, people, nth_place) =>
      @follow_amend(edit stage, nth, rating, people, nth_place)
    :check(person, result) => @follow_check(edit stage, person, result)
    :amend_check(nth, result, given_to) => @follow_amend_check(edit stage, nth, result, given_to)
    :choose(move, nth) => @follow_choose(edit stage, move, nth)
    :set_hours(day, ticks) => @follow_set_hours(edit stage, day, ticks)
    :set_minutes(length, move) => @follow_set_minutes(edit stage, length, move)
    :arrive(person, tick) => @follow_arrive(edit stage, person, tick)
  }

  stage = Stage.decode(json.encode(stage))
}

// Returns how a name is typed to `performer` or `move`, and how their answer begins.
fn introduce(name: Str, kind: Str, is_known: Bool) -> (Text, Text) {
  if is_known { (name.upper_ascii(), "") } else { (name, "New {kind}: ") }
}

fn Model.follow_plan(edit self, edit stage: Stage, move: MoveName, people: People) {
  (name, news) = introduce(move.name, "move", is_known: @casts.has(move))
  @casts[move] = members(people)
  _ = @dropped.swap_remove(move)
  var answer: List<Text> = ["{news}{move.name} is planned for {names(members(people), " + ")}."]
  if @pick(move) is not none { answer += @standing(move) }
  expect @run(edit stage, "move {name} {typed(people)}") == answer
}

fn Model.follow_drop(edit self, edit stage: Stage, move: MoveName) {
  _ = @dropped.add(move)
  expect @run(edit stage, "drop {move.name}") == ["{move.name} is dropped."]
}

fn Model.follow_leave(edit self, edit stage: Stage, person: Person, hour: Hour) {
  (name, news) = introduce(person.name, "performer", is_known: @departures.has(person))
  @departures[person] = hour
  line = "performer {name} 2027-01-12 0{hour}:00"
  @expect_setting(edit stage, line, "{news}{person.name} leaves {clock_text(hour)}.")
}

fn Model.follow_shoot(
  edit self,
  edit stage: Stage,
  move: MoveName,
  rating: Rating,
  people: People?,
  nth_place: Nth?,
) {
  after = @place(nth_place)
  line = "take {move.name.upper_ascii()} {rating.name} {typed(people)} {after_option(after)}"
  if @dropped.has(move) {
    expect @run(edit stage, line) fails Refusal.dropped_move(_)
    return
  }

  if after == @checks.size + 1 {
    expect @run(edit stage, line) fails Refusal.unknown_check(_)
    return
  }

  number = @takes_of(move).size + 1
  cast = if people is some(named) { members(named) } else { @casts[move] }
  @events.push(:shot(@takes.size))
  if after is some(check_number) { @backdate(@takes.size, check_number) }
  @takes.push(ModelTake { move, number, rating, cast, hour: @clock })
  @expect_take(edit stage, line, @takes.size - 1)
}

fn Model.follow_amend(
  edit self,
  edit stage: Stage,
  nth: Nth,
  rating: Rating,
  people: People?,
  nth_place: Nth?,
) {
  if @takes.is_empty() { return }
  (index, after) = (nth % @takes.size, @place(nth_place))
  (move, number) = (@takes[index].move, @takes[index].number)
  line = "amend {move.name} {number} {rating.name} {after_option(after)} {typed(people)}"
  if after == @checks.size + 1 {
    expect @run(edit stage, line) fails Refusal.unknown_check(_)
    return
  }

  @takes[index].rating = rating
  if people is some(named) { @takes[index].cast = members(named) }
  if after is some(check_number) { @backdate(index, check_number) }
  @expect_take(edit stage, line, index)
}

// Chooses a number for `--after`. It may be one more than there are checks.
fn Model.place(self, nth: Nth?) -> Int? { (try nth) % (@checks.size + 2) }

fn after_option(after: Int?) -> Text { "--after {after else return ""}" }

// Runs a command that logs or amends the take at `index`, as the model already has. A take may be
// in doubt by several checks, and the answer may name any of those.
fn Model.expect_take(edit self, edit stage: Stage, line: Str, index: Size) {
  @mark_takes()
  shot = @takes[index]
  printed = @run(edit stage, line)
  planned = @casts[shot.move]
  stand_in = if shot.cast == planned { "" } else { " (planned for {names(planned, " + ")})" }
  first = "{shot.move.name} take {shot.number}: {shot.rating.name}, with {names(shot.cast, " + ")}{stand_in}."
  if shot.faults.is_empty() {
    expect printed == [first] + @standing(shot.move)
  } else {
    expect shot.faults.any(
      number => printed
        == [first, "It's in doubt, by check {number}: {@checks[number - 1].text()}."]
          + @standing(shot.move)
    )
  }
}

fn check_command(person: Person?, result: Correction) -> Text? {
  match (person, result) {
    (none, :pass | :fail) => "cameras {result.name}"
    (some(who), :pass | :fail) => "markers {typed([who])} {result.name}"
    (some(who), :routine | :slipped) => "refit {typed([who])} {result.name}"
    else => none
  }
}

fn Model.follow_check(edit self, edit stage: Stage, person: Person?, result: Correction) {
  line = check_command(person, result) else return
  before = copy self
  @events.push(:checked(@checks.size))
  @checks.push(ModelCheck { person, result, hour: @clock })
  @mark_takes()
  var answer = @check_answer(before, @checks.size - 1)
  if result is :fail | :slipped { answer += before.shield_line(person) }
  if person is some(who)
      and result is :fail | :slipped
      and @takes.all(shot => not shot.cast.has(who)) {
    answer.push("No take has {who.name} in it.")
  }

  expect @run(edit stage, line) == answer
}

fn Model.follow_amend_check(
  edit self,
  edit stage: Stage,
  nth: Nth,
  result: Correction,
  given_to: Person?,
) {
  index = nth % (@checks.size + 1)
  line = "amend-check {index + 1} {result.name} {typed(given_to.map(who => [who]))}"
  if index == @checks.size {
    expect @run(edit stage, line) fails Refusal.unknown_check(_)
    return
  }

  if @checks[index].person is none and result is :routine | :slipped {
    expect @run(edit stage, line) fails Refusal.refit_of_cameras
    return
  }

  if @checks[index].person is none and given_to is not none {
    expect @run(edit stage, line) fails Refusal.performer_for_cameras
    return
  }

  before = copy self
  @checks[index].result = result
  if given_to is not none { @checks[index].person = given_to }
  @mark_takes()
  expect @run(edit stage, line) == @check_answer(before, index)
}

// Chooses a take, whose number may be one more than the move has, or clears the choice.
fn Model.follow_choose(edit self, edit stage: Stage, move: MoveName, nth: Nth?) {
  takes = @takes_of(move)
  index = nth.map(count => count % (takes.size + 1))
  line = "use {move.name.upper_ascii()} {index.map(at => "{at + 1}") else ""}"
  if @dropped.has(move) {
    expect @run(edit stage, line) fails Refusal.dropped_move(_)
  } else if index is not some(at) {
    _ = @choices.swap_remove(move)
    expect @run(edit stage, line) == @standing(move)
  } else if at == takes.size {
    expect @run(edit stage, line) fails Refusal.unknown_take(_, _)
  } else if takes[at].rating is :reject {
    expect @run(edit stage, line) fails Refusal.rejected_take(_, _)
  } else if not takes[at].faults.is_empty() {
    expect @run(edit stage, line) fails Refusal.doubted_take(_, _, _)
  } else {
    @choices[move] = at + 1
    expect @run(edit stage, line) == ["{move.name} is finished, with take {at + 1} (chosen)."]
  }
}

fn Model.follow_set_hours(edit self, edit stage: Stage, day: Day, ticks: [Tick]) {
  times = ticks.map(tick => minute_of(day, tick))
  operands = if times.is_empty() { "--clear" } else { times.map(time_text).join(" ") }
  line = "hours {typed_day(day)} {operands}"
  if times.size % 2 == 1 {
    expect @run(edit stage, line) fails Refusal.unpaired_times
    return
  }

  if not times.is_sorted() or Set.of(times).size < times.size {
    expect @run(edit stage, line) fails Refusal.times_out_of_order
    return
  }

  pairs = List.filled_by(times.size / 2, i => (times[2 * i], times[2 * i + 1]))
  @stretches = @stretches.filter(((from, _)) => from / 1440 != Int(day)) + pairs
  answer = if pairs.is_empty() {
    "Cleared the stage hours on {day_text(day)}."
  } else {
    @hours_line(day)
  }

  @expect_setting(edit stage, line, answer)
}

fn Model.follow_set_minutes(edit self, edit stage: Stage, length: Length, move: MoveName?) {
  line = "minutes {length} {move?.name.upper_ascii() else ""}"
  if length == 0 {
    expect @run(edit stage, line) fails Refusal.minutes_out_of_range(_)
    return
  }

  if move is some(named) { @minutes[named] = length } else { @usual_minutes = length }
  @expect_setting(edit stage, line, "{move?.name else "The usual move"} takes {length} min.")
}

fn Model.follow_arrive(edit self, edit stage: Stage, person: Person, tick: Tick) {
  minute = minute_of(:tuesday, tick)
  @arrivals[person] = minute
  line = "arrives {typed([person])} 2027-01-12 {time_text(minute)}"
  @expect_setting(edit stage, line, "{person.name} arrives {moment_text(minute)}.")
}

// Runs a command that sets a time, as the model already has. Its answer has to end with the warning
// that `list` now gives, if there is one.
fn Model.expect_setting(self, edit stage: Stage, line: Str, answer: Text) {
  printed = @run(edit stage, line)
  warning = @run(edit stage, "list").filter(row => row.contains("WON'T FIT"))
  expect printed == [answer] + warning
}

// --- Comparing the commands that only print ---

fn Model.expect_history(self, edit stage: Stage, move: MoveName) {
  printed = @run(edit stage, "show {move.name}")
  takes = @takes_of(move)
  expect printed.size >= takes.size and printed[takes.size..] == @standing(move)
  for index, shot in takes {
    row = "take {shot.number} {shot.rating.name} {clock_text(shot.hour)} {shot.calibrations_text()}"
    if shot.faults.is_empty() {
      expect printed[index] == row
    } else {
      expect shot.faults.any(number => printed[index] == "{row} in doubt, by check {number}")
    }
  }
}

// Whatever the model says, a director's choice is never out of sight: it's either the take that's
// used, or it's named by each command that they would look at.
fn Model.expect_no_hidden_choice(self, edit stage: Stage) {
  for move in copy stage.moves {
    if move.is_dropped or move.pick(stage.checks) == move.chosen { continue }
    named = "{move.name}'s chosen take {move.chosen else continue} is "
    for line in ["list", "picks", "show {move.name}"] {
      expect @run(edit stage, line).count(row => row.starts_with(named)) == 1
    }
  }
}

fn Model.expect_views(self, edit stage: Stage) {
  @expect_no_hidden_choice(edit stage)
  for move in MoveName.all { @expect_history(edit stage, move) }
  for day in Day.all {
    expect @run(edit stage, "hours {typed_day(day)}") == [@hours_line(day)]
  }

  expect @run(edit stage, "picks") == @picks()
  expect @run(edit stage, "checks") == @check_history()
  expect @run(edit stage, "list") == @list(none)
  for person in Person.all {
    expect @run(edit stage, "list {typed([person])}") == @list(person)
  }

  if @stretches.is_empty() {
    expect @run(edit stage, "schedule") fails Refusal.no_stage_hours
  } else {
    expect @run(edit stage, "schedule") == @schedule(@clock * 60)
    expect @run(edit stage, "schedule 2027-01-12 01:07") == @schedule(67)
  }
}

// --- Whole days ---

fn expect_day(steps: [Step]) {
  var stage = Stage(), model = Model {}
  morning: List<Step> = [
    :leave(:tama, 2),
    :leave(:ana, 3),
    :leave(:mere, 3),
    :plan(:walk, [:mere]),
    :plan(:duel, [:tama, :ana]),
    :plan(:haka, [:ana]),
    :plan(:crawl, [:mere]),
  ]
  for step in morning { model.follow(edit stage, step) }
  for step in steps {
    model.follow(edit stage, step)
    model.expect_views(edit stage)
  }
}

test "the commands print what the model does, after every step" (steps: List<Step>) {
  expect_day(steps)
}

fn draw<T: Copy>(edit rng: random.Rng, choices: [T]) -> T {
  rng.choice(choices) else panic("there's always a choice")
}

fn draw_ticks(edit rng: random.Rng) -> List<Tick> {
  List.filled_by(2 * rng.below(4), _ => Tick(rng.between(10, 40))).sorted()
}

// Draws a step as a stage would take it: mostly takes with the planned cast, and checks.
fn busy_step(edit rng: random.Rng) -> Step {
  (move, person) = (draw(edit rng, MoveName.all), draw(edit rng, Person.all))
  (rating, result) = (draw(edit rng, Rating.all), draw(edit rng, Correction.all))
  people = List.filled_by(rng.between(1, 3), _ => draw(edit rng, Person.all))
  after: Nth? = if rng.chance(0.5) { rng.below(40) } else { none }
  match rng.below(30) {
    0..=4 => :shoot(move, rating, none, none)
    5 | 6 => :shoot(move, rating, none, after)
    7 => :shoot(move, rating, people, after)
    8..=10 => :check(none, draw(edit rng, [Correction.pass, :pass, :fail]))
    11..=13 => :check(person, result)
    14 => :amend(rng.below(40), rating, if rng.chance(0.5) { people } else { none }, after)
    15 | 16 => :amend_check(rng.below(40), result, if rng.chance(0.5) { person } else { none })
    17 => if rng.chance(0.3) { :drop(move) } else { :plan(move, people) }
    18 => :leave(person, rng.between(1, 3))
    19 | 20 => :set_hours(draw(edit rng, [Day.tuesday, :tuesday, :wednesday]), draw_ticks(edit rng))
    21 | 22 => :set_minutes(5 * rng.between(1, 12), if rng.chance(0.7) { move } else { none })
    23 => :arrive(person, rng.between(10, 40))
    24..=28 => :choose(move, if rng.chance(0.85) { rng.below(40) } else { none })
    else => :set_clock(rng.between(1, 3))
  }
}

// A generated list of steps is seldom long enough for a fallback on a fallback.
test "the commands print what the model does, through a long and busy day" (seed: u64) {
  set_time_limit(120s)
  var rng = random.new(seed)
  expect_day(List.filled_by(72, _ => busy_step(edit rng)))
}

// A busy day seldom spoils a choice, so this one starts with a choice for every move.
test "the commands print what the model does, as chosen takes go bad and come right" (seed: u64) {
  set_time_limit(120s)
  var rng = random.new(seed), steps = List<Step>()
  for move in MoveName.all {
    steps.push(:shoot(move, draw(edit rng, Rating.all), none, none))
  }

  steps.push(:check(none, :pass))
  for move in MoveName.all {
    steps.push(:shoot(move, :ok, [draw(edit rng, Person.all)], none))
    steps.push(:choose(move, 1))
  }

  expect_day(steps + List.filled_by(24, _ => busy_step(edit rng)))
}
