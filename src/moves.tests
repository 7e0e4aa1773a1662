import ./checks { Equipment, Finding }

fn check(equipment: Equipment, finding: Finding) -> Check {
  Check { equipment, finding, at: Moment.epoch() }
}

// Makes a move for Ana, with a take for each rating and position.
fn walk(takes: [(Rating, Size)]) -> Move {
  var move = Move("walk", ["Ana"])
  for (rating, position) in takes { _ = move.add_take(rating, ["Ana"], position, Moment.epoch()) }
  move
}

test "takes are numbered from 1, rejected or not" {
  expect walk([(:reject, 0), (:ok, 0), (:reject, 0)]).takes.map(each => each.number) == [1, 2, 3]
}

test "the best rated take is picked, and the highest numbered of equals" {
  expect walk([(:best, 0), (:best, 0), (:ok, 0), (:reject, 0)]).pick([]) == 2
  expect walk([(:ok, 0), (:ok, 0)]).pick([]) == 2
  expect walk([(:ok, 1), (:ok, 0)]).pick([check(:cameras, :passed)]) == 2
}

test "a move with no approved take isn't finished" {
  expect walk([]).pick([]) is none
  expect walk([(:reject, 0)]).pick([]) is none
}

test "a doubtful take gives way to an acceptable one, but never to a rejected one" {
  checks = [check(:cameras, :passed), check(:cameras, :failed)]
  expect walk([(:ok, 0), (:best, 1)]).pick(checks) == 1
  expect walk([(:reject, 0), (:best, 1)]).pick(checks) is none
}

test "a marker fault goes by who was in the take, and not by who was planned" {
  var move = walk([])
  _ = move.add_take(:ok, ["Tama"], 0, Moment.epoch())
  expect move.pick([check(:markers("Ana"), :failed)]) == 1
  expect move.pick([check(:markers("Tama"), :failed)]) is none
}

test "a chosen take is picked whatever the others are rated, until the choice is cleared" {
  var move = walk([(:ok, 0), (:best, 0)])
  move.choose(1)
  _ = move.add_take(:best, ["Ana"], 0, Moment.epoch())
  expect move.pick([]) == 1
  move.choose(none)
  expect move.pick([]) == 3
}

test "a chosen take is passed over while it's in doubt or rejected" {
  var move = walk([(:best, 0), (:ok, 0), (:ok, 1)])
  move.choose(3)
  expect move.pick([check(:cameras, :passed), check(:cameras, :failed)]) == 1
  expect move.pick([check(:cameras, :failed)]) is none
  expect move.pick([check(:cameras, :passed)]) == 3
  move.amend_take(3, :reject, ["Ana"], 1)
  expect move.pick([check(:cameras, :passed)]) == 1
}
