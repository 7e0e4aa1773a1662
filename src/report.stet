// The text that the commands print.
import ./names { Cast }
import ./stage { Stage }

pub fn cast_text(cast: Cast) -> Text { cast.join(" + ") }

// Says where a move stands.
pub fn standing(stage: Stage, index: Size) -> Text {
  move = stage.moves[index]
  if move.pick(stage.checks) is some(number) {
    "{move.name} is finished, with take {number}.\n"
  } else {
    "{move.name} is still to shoot.\n"
  }
}

// Confirms what is logged of a take, and says where that leaves its move.
pub fn logged_take(stage: Stage, index: Size, number: Size) -> Text {
  move = stage.moves[index]
  recorded = move.takes[number - 1]
  var text = "{move.name} take {number}: {recorded.rating.name}, with {cast_text(recorded.cast)}"
  if recorded.cast != move.cast { text.add(" (planned for {cast_text(move.cast)})") }
  text.add(".\n")
  text + standing(stage, index)
}
