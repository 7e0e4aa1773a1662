// The text that the commands print.
import unicode
import ./moves { Move }
import ./names { Cast }
import ./shots { Group }
import ./stage { Stage }
import ./stage_time

pub fn cast_text(cast: Cast) -> Text { cast.join(" + ") }

// Says where a move stands.
pub fn standing(stage: Stage, index: Size) -> Text {
  move = stage.moves[index]
  if move.pick(stage.checks) is some(number) {
    "{move.name} is finished, with take {number}.\n"
  } else {
    "{move.name} is still to shoot.\n"
  }
}

// Confirms what is logged of a take, and says where that leaves its move.
pub fn logged_take(stage: Stage, index: Size, number: Size) -> Text {
  move = stage.moves[index]
  recorded = move.takes[number - 1]
  var text = "{move.name} take {number}: {recorded.rating.name}, with {cast_text(recorded.cast)}"
  if recorded.cast != move.cast { text.add(" (planned for {cast_text(move.cast)})") }
  text.add(".\n")
  text + standing(stage, index)
}

fn table_text(rows: [List<Text>]) -> Text { unicode.format_table(rows, []) }

// Names whoever sets a cast's deadline.
fn heading(stage: Stage, group: Group, now: Moment) -> Text {
  first = group.cast.filter(performer => stage.departure(performer) == group.deadline)
  verb = if group.deadline <= now {
    "ALREADY LEFT"
  } else if first.size == 1 {
    "leaves"
  } else {
    "leave"
  }

  who = if first.size == group.cast.size { "" } else { "{first.join(" and ")} " }
  "{cast_text(group.cast)} ({who}{verb} {stage_time.show(group.deadline)})\n"
}

// An unfinished move's approved takes are all in doubt.
fn why_unfinished(move: Move) -> Text {
  doubtful =
    move.takes.filter(recorded => recorded.rating.is_approved).map(recorded => "{recorded.number}")
  if move.takes.is_empty() {
    "not shot yet"
  } else if doubtful.is_empty() {
    "no approved take"
  } else {
    "RESHOOT: doubt on {if doubtful.size == 1 { "take" } else { "takes" }} {doubtful.join(", ")}"
  }
}

fn group_text(stage: Stage, group: Group, now: Moment) -> Text {
  rows: List<List<Text>> = group.moves.map(index => {
    move = stage.moves[index]
    ["  {move.name}", "next take {move.takes.size + 1}", why_unfinished(move)]
  })

  heading(stage, group, now) + table_text(rows)
}

fn total_left(groups: [Group]) -> Text {
  count = groups.sum(group => group.moves.size)
  if count == 0 {
    "Nothing is left to shoot"
  } else {
    "{count.with_noun("move", "moves")} left to shoot"
  }
}

// Lists the remaining shots, or only those that need one performer.
pub fn shot_list(stage: Stage, performer: Text?, now: Moment) -> Text {
  var groups = shots.remaining(stage), scope = ""
  if performer is some(name) {
    groups.retain(group => group.cast.has(name))
    scope = " with {name}"
  }

  var text = ""
  for group in groups { text.add("{group_text(stage, group, now)}\n") }
  text + "{total_left(groups)}{scope}.\n"
}
