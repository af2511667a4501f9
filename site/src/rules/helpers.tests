import ./board { Animal, Board, Side }
import ./body { Body, Mutation, Plumage, Stride, Weight }
import ./calendar { Age }
import ./history { History }
import ./worlds { World }
import ./land { Land, Square, squares }
import ./position { Play, Position, Turn }

// A slope that rises from left to right, with a pond at d5.
pub const slope = """
  ~ . - - n n A
  ~ . - - n n A
  ~ . - ~ n n A
  ~ . - - n n A
  ~ . - - n n A
  ~ . - - n n A
  ~ . - - n n A
  """

pub fn at(name: Str) -> Square {
  squares.first_where(square => square.name() == name) else panic("no such square")
}

pub fn animal(
  side: Side,
  square: Str,
  size: Weight,
  plumage: Plumage = :scales,
  stride: Stride = 1,
) -> Animal {
  Animal { id: 0, side, body: Body { size, stride, plumage }, square: at(square) }
}

// The animals are given from the oldest to the youngest.
pub fn board_of(animals: [Animal]) -> Board {
  numbered = List.filled_by(animals.size, id => Animal { ..animals[id], id })
  Board { land: Frozen.of(Land(slope)), animals: numbered }
}

pub fn names(found: [Square]) -> Text { found.map(square => square.name()).sorted().join(" ") }

pub fn move(from: Str, to: Str) -> Play { Play { from: at(from), to: at(to) } }

pub fn hatch(from: Str, mutation: Mutation, to: Str) -> Play { Play { ..move(from, to), mutation } }

pub fn waits(turns: Int) -> List<Play?> { List.filled(turns, none) }

// Each pick chooses one of the plays that are open, or a wait.
pub fn random_history(world: World, picks: [u16]) -> History {
  var history = History(world)
  for pick in picks {
    plays = history.position.plays()
    _ = history.take_turn(plays.get(Int(pick) % (plays.size + 1)))
  }

  history
}

pub const mild = Age { name: "Mild", flood: :sea, food: 99 }

// A match in which every age is mild but one.
pub fn with_one_hard_age(index: Int, age: Age, animals: [Animal], turn: Turn = 0) -> Position {
  Position(
    board_of(animals),
    List.filled_by(5, at => if at == index { age } else { mild }),
    turn: turn,
  )
}

// The first turn of a match in which nothing happens until the last age.
pub fn long_before(last_age: Age, animals: [Animal]) -> Position {
  with_one_hard_age(4, last_age, animals)
}
