// The text that the commands print. What they share comes first, and then each command's own.
import time
import unicode
import ./checks { Check, Equipment, calibration, is_faulty_now }
import ./moves { Move, Take }
import ./names { Cast }
import ./reminders
import ./schedule { minutes_of }
import ./shields
import ./shots { Group }
import ./stage { Refusal, Stage }
import ./stage_time

// --- Words that several answers share ---

fn table_text(rows: [List<Text>]) -> Text { unicode.format_table(rows, []) }

fn cast_text(cast: Cast) -> Text { cast.join(" + ") }

fn take_numbers(takes: [Take]) -> Text {
  numbers = takes.map(recorded => "{recorded.number}").join(", ")
  if takes.size == 1 { "take {numbers}" } else { "takes {numbers}" }
}

fn pick_text(move: Move, number: Size) -> Text {
  if move.chosen == number { "take {number} (chosen)" } else { "take {number}" }
}

fn equipment_text(equipment: Equipment) -> Text {
  match equipment {
    :cameras => "the cameras"
    :markers(performer) => "{performer}'s markers"
  }
}

fn finding_text(check: Check) -> Text {
  what = equipment_text(check.equipment)
  match check.finding {
    :passed => "{what} passed"
    :failed => "{what} FAILED"
    :routine_refit => "{what} were refitted"
    :slipped_refit => "{what} had SLIPPED, and were refitted"
    :void => "void (it was for {what})"
  }
}

// Names the good checks that a take was shot under, as in "cameras #3, Ana #5".
fn calibrations_text(stage: Stage, recorded: Take) -> Text {
  var parts: List<(Text, Equipment)> = [("cameras", :cameras)]
  for performer in recorded.cast { parts.push((performer, :markers(performer))) }
  parts
    .map(((label, equipment)) => match calibration(stage.checks, equipment, recorded.position) {
      some(index) => "{label} #{index + 1}"
      none => "{label} unchecked"
    })
    .join(", ")
}

// --- Where a move stands, and any choice that's being passed over ---

// Says where a move stands.
pub fn standing(stage: Stage, index: Size) -> Text {
  claim names_passed_over_choice(result, stage, stage.moves[index])

  move = stage.moves[index]
  if move.is_dropped {
    "{move.name} is dropped.\n"
  } else if move.pick(stage.checks) is some(number) {
    "{move.name} is finished, with {pick_text(move, number)}.\n" + passed_over_line(stage, move)
  } else {
    "{move.name} is still to shoot.\n" + passed_over_line(stage, move)
  }
}

// Unless the move is dropped or uses its chosen take, the text names that take, and says why not.
spec fn names_passed_over_choice(text: Str, stage: Stage, move: Move) -> Bool {
  if not move.is_dropped and move.chosen is some(number) and move.pick(stage.checks) != number {
    if move.takes[number - 1].rating is :reject {
      text.contains("{move.name}'s chosen take {number} is rejected.\n")
    } else {
      text.contains("{move.name}'s chosen take {number} is in doubt.\n")
    }
  }
}

// Says why a wanted move isn't using its chosen take, if it isn't.
fn passed_over_line(stage: Stage, move: Move) -> Text {
  claim names_passed_over_choice(result, stage, move)

  if move.is_dropped { return "" }
  chosen = move.passed_over_choice(stage.checks) else return ""
  state = if chosen.rating.is_approved { "in doubt" } else { "rejected" }
  "{move.name}'s chosen take {chosen.number} is {state}.\n"
}

fn passed_over_lines(stage: Stage, indexes: [Size]) -> Text {
  claim every index in indexes { names_passed_over_choice(result, stage, stage.moves[index]) }

  var text = ""
  for index in indexes { text.add(passed_over_line(stage, stage.moves[index])) }
  text
}

// Returns the indexes of the moves that have a choice. For a performer, those are the ones that are
// planned for them, or whose chosen take they're in.
fn moves_with_choices(stage: Stage, performer: Text?) -> List<Size> {
  claim every index, move in stage.moves {
    if performer is none and move.chosen is not none { result.has(index) }
  }

  var indexes = List<Size>()
  for index, move in stage.moves {
    chosen = move.takes[(move.chosen else continue) - 1]
    if performer is not some(name) or move.cast.has(name) or chosen.cast.has(name) {
      indexes.push(index)
    }
  }

  indexes
}

// --- The remaining shots, as `list`, `schedule` and a check print them ---

fn groups_text(stage: Stage, groups: [Group], now: Moment) -> Text {
  groups.map(group => "{group_text(stage, group, now)}\n").join("")
}

fn group_text(stage: Stage, group: Group, now: Moment) -> Text {
  rows: List<List<Text>> = group.moves.map(index => {
    move = stage.moves[index]
    ["  {move.name}", "next take {move.takes.size + 1}", why_unfinished(move)]
  })

  heading(stage, group, now) + table_text(rows)
}

// Names whoever sets a cast's deadline.
fn heading(stage: Stage, group: Group, now: Moment) -> Text {
  first = group.cast.filter(performer => stage.departure(performer) == group.deadline)
  verb = if group.deadline <= now {
    "ALREADY LEFT"
  } else if first.size == 1 {
    "leaves"
  } else {
    "leave"
  }

  who = if first.size == group.cast.size { "" } else { "{first.join(" and ")} " }
  "{cast_text(group.cast)} ({who}{verb} {stage_time.show(group.deadline)})\n"
}

// An unfinished move's approved takes are all in doubt.
fn why_unfinished(move: Move) -> Text {
  approved = move.takes.filter(recorded => recorded.rating.is_approved)
  if move.takes.is_empty() {
    "not shot yet"
  } else if approved.is_empty() {
    "no approved take"
  } else {
    "RESHOOT: doubt on {take_numbers(approved)}"
  }
}

// Leaves out every other move, and any cast that then has none.
fn only_moves(take groups: List<Group>, kept: Set<Size>) -> List<Group> {
  for edit group in groups { group.moves.retain(index => kept.has(index)) }
  groups.retain(group => not group.moves.is_empty())
  groups
}

// Every answer that counts the moves left ends with that count, then the WON'T FIT line for the
// `misfits`, and then a line for each of the `concerned` moves whose choice is being passed over.
fn ending(stage: Stage, left: [Group], scope: Str, misfits: [Size], concerned: [Size]) -> Text {
  claim every index in concerned { names_passed_over_choice(result, stage, stage.moves[index]) }

  count = left.sum(group => group.moves.size)
  total = if count == 0 { "Nothing is" } else { count.with_noun("move", "moves") }
  "{total} left to shoot{scope}.\n"
    + wont_fit_line(stage, misfits)
    + passed_over_lines(stage, concerned)
}

fn wont_fit_line(stage: Stage, misfits: [Size]) -> Text {
  if misfits.is_empty() { return "" }
  minutes = misfits.sum(index => Int(minutes_of(stage, index)))
  "{misfits.size.with_noun("move", "moves")} WON'T FIT in the schedule ({minutes} min).\n"
}

// Returns the indexes of the moves that won't fit. With no stage hours, there's no schedule to
// miss.
fn find_misfits(stage: Stage, now: Moment) -> List<Size> {
  if stage.hours.is_empty() { [] } else { schedule.plan(stage, now).misfits }
}

// --- `performer`, `hours`, `minutes` and `arrives` ---

pub fn new_log(log_name: Str) -> Text { "Started a new log in {log_name}.\n" }

pub fn new_departure(stage: Stage, performer: Str, is_new: Bool, now: Moment) -> Text {
  news = if is_new { "New performer: " } else { "" }
  leaves = stage_time.show(stage.departure(performer))
  changed_time(stage, "{news}{performer} leaves {leaves}.\n", now)
}

pub fn stage_hours(stage: Stage, date: time.Date) -> Text {
  day = stage_time.show_date(date)
  stretches = stage.hours.get(date) else return "No stage hours on {day}.\n"
  spans = stretches.map(
    stretch => "{stage_time.show_time(stretch.from)}-{stage_time.show_time(stretch.to)}"
  )
  "Stage hours on {day}: {spans.join(", ")}.\n"
}

pub fn new_hours(stage: Stage, date: time.Date, now: Moment) -> Text {
  changed_time(stage, stage_hours(stage, date), now)
}

pub fn cleared_hours(stage: Stage, date: time.Date, now: Moment) -> Text {
  changed_time(stage, "Cleared the stage hours on {stage_time.show_date(date)}.\n", now)
}

// With no `index`, it was the usual move's minutes that were set.
pub fn new_minutes(stage: Stage, index: Size?, now: Moment) -> Text {
  confirmation = match index {
    some(at) => "{stage.moves[at].name} takes {minutes_of(stage, at)} min.\n"
    none => "The usual move takes {stage.usual_minutes} min.\n"
  }

  changed_time(stage, confirmation, now)
}

pub fn new_arrival(stage: Stage, performer: Str, arrives: Moment, now: Moment) -> Text {
  changed_time(stage, "{performer} arrives {stage_time.show(arrives)}.\n", now)
}

// A change to a time can leave a move without room, so its answer warns as `list` now would.
fn changed_time(stage: Stage, confirmation: Text, now: Moment) -> Text {
  confirmation + wont_fit_line(stage, find_misfits(stage, now))
}

// --- `move`, `take` and `amend` ---

// A finished move stays finished whoever it's planned for, and so won't be on their list.
pub fn planned_move(stage: Stage, index: Size, is_new: Bool) -> Text {
  move = stage.moves[index]
  news = if is_new { "New move: " } else { "" }
  planned = "{news}{move.name} is planned for {cast_text(move.cast)}.\n"
  if move.pick(stage.checks) is none { planned } else { planned + standing(stage, index) }
}

// Confirms what is logged of a take, and says where that leaves its move.
pub fn logged_take(stage: Stage, index: Size, number: Size) -> Text {
  move = stage.moves[index]
  recorded = move.takes[number - 1]
  var text = "{move.name} take {number}: {recorded.rating.name}, with {cast_text(recorded.cast)}"
  if recorded.cast != move.cast { text.add(" (planned for {cast_text(move.cast)})") }
  text.add(".\n")
  if recorded.fault(stage.checks) is some(fault) {
    text.add("It's in doubt, by check {fault + 1}: {finding_text(stage.checks[fault])}.\n")
  }

  text + standing(stage, index)
}

// --- `cameras`, `markers`, `refit` and `amend-check` ---

// In both of these, `before` is the stage as it was until the check at `index` was logged or
// amended.
pub fn logged_check(before: Stage, after: Stage, index: Size, now: Moment) -> Text {
  check_confirmation(after, index)
    + consequences(before, after, now)
    + no_take_warning(after, index)
    + shield_warning(after, index)
}

pub fn amended_check(before: Stage, after: Stage, index: Size, now: Moment) -> Text {
  check_confirmation(after, index) + consequences(before, after, now)
}

fn check_confirmation(stage: Stage, index: Size) -> Text {
  check = stage.checks[index]
  var text = "Check {index + 1}: {finding_text(check)}.\n"
  if is_faulty_now(stage.checks, check.equipment) {
    text.add(
      "New takes with {equipment_text(check.equipment)} are in doubt until a good check is logged.\n"
    )
  }

  text
}

// Says what a change to the checks has done: which takes it put in doubt or cleared, which takes
// their moves now use, and which have to be shot again. Both stages have the same moves and takes.
fn consequences(before: Stage, after: Stage, now: Moment) -> Text {
  var rows = List<List<Text>>(), changed = List<Size>(), reopened = Set<Size>()
  for index, move in after.moves {
    if move.is_dropped { continue }
    doubted = newly_doubted(move, before.checks, after.checks)
    cleared = newly_doubted(move, after.checks, before.checks)
    var changes = List<Text>()
    if not doubted.is_empty() { changes.push("doubt on {take_numbers(doubted)}") }
    if not cleared.is_empty() { changes.push("{take_numbers(cleared)} cleared") }
    if changes.is_empty() { continue }

    (was, picked) = (move.pick(before.checks), move.pick(after.checks))
    rows.push([
      "  {move.name}",
      changes.join("; "),
      pick_change(move, was, picked, not doubted.is_empty()),
    ])
    if was is not none and picked is none { _ = reopened.add(index) }
    changed.push(index)
  }

  if rows.is_empty() { return "" }

  groups = shots.remaining(after)
  scope = if groups.is_empty() { "" } else { " in all" }
  last_lines = ending(after, groups, scope, find_misfits(after, now), changed)
  "{table_text(rows)}\n{groups_text(after, only_moves(groups, reopened), now)}{last_lines}"
}

// Returns the takes that are in doubt by the checks `after`, but weren't by those `before`.
fn newly_doubted(move: Move, before: [Check], after: [Check]) -> List<Take> {
  move.takes.filter(
    recorded => recorded.fault(before) is none and recorded.fault(after) is not none
  )
}

fn pick_change(move: Move, was: Size?, picked: Size?, has_new_doubt: Bool) -> Text {
  number = picked else return if was is none { "still to shoot" } else { "RESHOOT" }
  verb = if was == picked { "keeps" } else if has_new_doubt { "falls back to" } else { "now uses" }
  "{verb} {pick_text(move, number)}"
}

// A fault in the markers of someone who is in no take may have been logged under the wrong name.
fn no_take_warning(stage: Stage, index: Size) -> Text {
  check = stage.checks[index]
  :markers(performer) = check.equipment else return ""
  if not check.finding.is_fault { return "" }
  has_take = stage.moves.any(move => move.takes.any(recorded => recorded.cast.has(performer)))
  if has_take { "" } else { "No take has {performer} in it.\n" }
}

// A fault that follows a good check with no take between may have been typed to correct that check.
fn shield_warning(stage: Stage, index: Size) -> Text {
  shield = shields.shielding_check(stage, index) else return ""
  "This doesn't reach takes before check {shield + 1}. If that check was wrong, use amend-check.\n"
}

// --- `list` and `schedule` ---

// Lists the remaining shots, or only those that need one performer.
pub fn shot_list(stage: Stage, performer: Text?, now: Moment) -> Text {
  claim if performer is none {
    every move in stage.moves { names_passed_over_choice(result, stage, move) }
  }

  var groups = shots.remaining(stage), misfits = find_misfits(stage, now), scope = ""
  if performer is some(name) {
    groups.retain(group => group.cast.has(name))
    misfits.retain(index => stage.moves[index].cast.has(name))
    scope = " with {name}"
  }

  groups_text(stage, groups, now)
    + ending(stage, groups, scope, misfits, moves_with_choices(stage, performer))
    + check_reminder(stage, performer, now)
}

// Says when each remaining move is to be shot, and lists those that won't fit.
pub fn timetable(stage: Stage, now: Moment) -> Text {
  (groups, planned) = (shots.remaining(stage), schedule.plan(stage, now))
  rows: List<List<Text>> = planned.slots.map(slot => [
    stage_time.show(slot.start),
    stage.moves[slot.move].name,
    "{minutes_of(stage, slot.move)} min",
    cast_text(stage.moves[slot.move].cast),
  ])
  var text = if rows.is_empty() { "" } else { "{table_text(rows)}\n" }
  if not planned.misfits.is_empty() {
    text.add("These WON'T FIT:\n")
    text.add(groups_text(stage, only_moves(groups, Set.of(planned.misfits)), now))
  }

  text
    + ending(stage, groups, "", planned.misfits, moves_with_choices(stage, none))
    + check_reminder(stage, none, now)
}

// An empty list shouldn't send anyone home while a failed check could still call them back.
fn check_reminder(stage: Stage, performer: Text?, now: Moment) -> Text {
  var counts = Map<Equipment, Int>()
  for equipment in reminders.awaiting_checks(stage, performer, now) { counts.increment(equipment) }
  rows: List<List<Text>> = counts.map((equipment, count) => [
    "  {equipment_text(equipment)}",
    count.with_noun("move", "moves"),
  ])
  if rows.is_empty() { return "" }
  "\nCheck these before anyone leaves, since a fault could still reopen finished moves:\n{table_text(rows)}"
}

// --- `show`, `picks` and `checks` ---

pub fn move_history(stage: Stage, index: Size) -> Text {
  claim names_passed_over_choice(result, stage, stage.moves[index])

  move = stage.moves[index]
  rows: List<List<Text>> = move.takes.map(recorded => [
    "take {recorded.number}",
    recorded.rating.name,
    stage_time.show(recorded.at),
    calibrations_text(stage, recorded),
    if recorded.fault(stage.checks) is some(fault) { "in doubt, by check {fault + 1}" } else { "" },
  ])

  table_text(rows) + standing(stage, index)
}

pub fn picks(stage: Stage) -> Text {
  claim every move in stage.moves { names_passed_over_choice(result, stage, move) }

  var rows = List<List<Text>>()
  for move in stage.moves {
    if move.is_dropped { continue }
    recorded = move.takes[(move.pick(stage.checks) else continue) - 1]
    rows.push([
      move.name,
      "take {recorded.number}",
      recorded.rating.name,
      calibrations_text(stage, recorded),
      if move.chosen == recorded.number { "chosen" } else { "" },
    ])
  }

  "{table_text(rows)}{rows.size.with_noun("move", "moves")} finished.\n"
    + passed_over_lines(stage, moves_with_choices(stage, none))
}

pub fn check_history(stage: Stage) -> Text {
  var rows = List<List<Text>>()
  for index, check in stage.checks {
    rows.push(["#{index + 1}", stage_time.show(check.at), finding_text(check)])
  }

  if rows.is_empty() { "No checks have been logged.\n" } else { table_text(rows) }
}

// --- Refusals ---

pub fn explain(refusal: Refusal) -> Text {
  match refusal {
    :unknown_performer(name) => "no performer is called {name}. Add one with `retake performer`"
    :unknown_move(name) => "no move is called {name}. Add one with `retake move`"
    :dropped_move(name) => "{name} was dropped. Bring it back with `retake move`"
    :unknown_take(move, number) => "{move} has no take {number}"
    :rejected_take(move, number) => "{move} take {number} can't be used, since it's rated reject"
    :doubted_take(move, number, check_number) =>
      "{move} take {number} can't be used, since it's in doubt, by check {check_number}"
    :unknown_check(number) => "there's no check {number}"
    :refit_of_cameras => "only markers can be refitted"
    :performer_for_cameras => "a camera check can't be given to a performer"
    :no_cast => "name at least one performer"
    :no_such_time => "New Zealand's clocks never show that time"
    :unpaired_times => "give each stretch a start and an end"
    :times_out_of_order => "each time has to be later than the last"
    :minutes_out_of_range(typed) => "a move takes from 1 to 600 whole minutes, not {typed}"
    :no_stage_hours => "no day has stage hours. Set them with `retake hours`"
  }
}
