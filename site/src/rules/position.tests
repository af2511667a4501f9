import ./helpers { animal, at, board_of, hatch, mild, move, waits, with_one_hard_age }
import ./land { squares }
import ./worlds { World }

fn after_all(choices: [Play?]) -> Position {
  var position = World.pangaea.opening()
  for choice in choices { position = position.after(choice) }
  position
}

test "a side moves only its own animals, on its own turn" {
  expect after_all([]).allows(move("d1", "d2")) and not after_all([]).allows(move("d7", "d6"))
  expect after_all([none]).allows(move("d7", "d6"))
  expect not after_all([]).allows(move("d2", "d3"))
}

test "a parent stays where it is, and its child appears in the nest" {
  board = after_all([hatch("d1", :smaller, "d2")]).board
  expect board.animal_at(at("d1"))?.body.size == 4
  expect board.animal_at(at("d2")) == Animal { ..animal(:indigo, "d2", 3), id: 6 }
}

test "a capture removes the prey" {
  board = board_of([animal(:indigo, "e1", 4), animal(:rust, "e2", 3)])
  position = Position(board, World.pangaea.opening().calendar).after(move("e1", "e2"))
  expect position.board.animals == [animal(:indigo, "e2", 4)]
}

test "a side has three eggs an age" {
  var position = after_all([
    hatch("b1", :smaller, "b2"), none, hatch("d1", :smaller, "d2"), none,
    hatch("f1", :smaller, "f2"), none,
  ])
  fourth = hatch("d2", :smaller, "d3")
  expect not position.allows(fourth) and position.eggs(:rust) == 3
  for _ in 0..4 { position = position.after(none) }
  expect position.allows(fourth) and position.eggs(:indigo) == 3 and position.eggs(:rust) == 3
}

test "founders that never leave the marsh drown as the Jurassic ends" {
  expect after_all(waits(19)).board.animals.size == 6
  expect after_all(waits(20)).board.animals.is_empty()
}

test "the plays that are listed are exactly those that are allowed" (
  world: World,
  picks: List<u16>,
) {
  var position = world.opening()
  for pick in picks {
    if position.is_over() { break }
    plays = position.plays()
    position = position.after(plays.get(Int(pick) % (plays.size + 1)))
  }

  board = position.board
  expect Set.of(board.animals.map(one => one.square)).size == board.animals.size
  expect board.animals.all(one => board.is_dry(one.square) or one.body.plumage == :flight)

  var allowed = Set<Play>()
  for from in board.animals.map(one => one.square) {
    for to in squares {
      tried = [Play { from, to }] + Mutation.all.map(mutation => Play { from, to, mutation })
      for play in tried.filter(play => position.allows(play)) { allowed.add(play) }
    }
  }

  expect Set.of(position.plays()) == allowed
}

test "a hunter that's about to drown is no risk" {
  animals = [animal(:indigo, "b4", 4), animal(:indigo, "g1", 4), animal(:rust, "d4", 3)]
  flood = Age { ..mild, flood: :marsh }
  expect with_one_hard_age(0, flood, animals, turn: 7).is_risky(move("d4", "c4"))
  expect not with_one_hard_age(0, flood, animals, turn: 9).is_risky(move("d4", "c4"))
}

test "an animal that's about to freeze is no shelter from a hunter" {
  animals = [
    animal(:indigo, "g1", 4, :feathers, stride: 2),
    animal(:rust, "g2", 4),
    animal(:rust, "g4", 3, :feathers),
  ]
  frost = Age { ..mild, has_frost: true }
  expect not with_one_hard_age(0, frost, animals, turn: 7).is_risky(move("g4", "g3"))
  expect with_one_hard_age(0, frost, animals, turn: 9).is_risky(move("g4", "g3"))
}

test "a play is risky just when some reply takes the animal" (world: World, picks: [u16; 50]) {
  var position = world.opening()
  for pick in picks {
    plays = position.plays()
    if plays.is_empty() { break }
    play = plays[Int(pick) % plays.size]
    next = position.after(play)
    can_be_taken =
      next.board.animal_at(play.to) is not none and next.plays().any(reply => reply.to == play.to)
    expect position.is_risky(play) == can_be_taken
    position = next
  }
}
