// The animals on the land, and where their traits let them go.
import json { Json }
import ./body { Body }
import ./land { Ground, Land, Square, every_square_is_listed, squares }

pub table Side | title: Str {
  indigo       | "Indigo"
  rust         | "Rust"
}

pub Side is Json

pub fn Side.other(self) -> Side {
  if self == :indigo { :rust } else { :indigo }
}

// Animals are numbered in the order of their birth.
pub data Animal { key id: Size, side: Side, body: Body, square: Square }

pub spec fn are_in_birth_order(animals: [Animal]) -> Bool {
  every index, animal in animals {
    every earlier in 0..index { animals[earlier].id < animal.id }
  }
}

pub data Board {
  land: Frozen<Land>,
  // The highest ground that's under water.
  waterline: Ground = :sea,
  animals: List<Animal>,
}

// No two animals share a square, and only fliers are on the water.
pub spec fn is_well_placed(board: Board) -> Bool {
  every index, animal in board.animals {
    (animal.body.plumage == :flight or is_above_water(board, animal.square))
      and every earlier in 0..index { board.animals[earlier].square != animal.square }
  }
}

pub fn Board.animal_at(self, square: Square) -> Animal? {
  claim match result {
    some(found) => found.square == square and @animals.has(found)
    none => every animal in @animals { animal.square != square }
  }

  @animals.first_where(animal => animal.square == square)
}

pub fn Board.herd(self, side: Side) -> List<Animal> {
  @animals.filter(animal => animal.side == side)
}

pub fn Board.head_count(self, side: Side) -> Int { @animals.count(animal => animal.side == side) }

pub fn Board.is_dry(self, square: Square) -> Bool { @land.ground(square).is_above(@waterline) }

// This is told nothing about the mover but its traits, its side and where it stands.
pub fn Board.can_move(self, body: Body, side: Side, from: Square, to: Square) -> Bool {
  claim result == is_legal_move(self, body, side, from, to)

  // Any animal can step onto the dry ground beside it, and take a smaller enemy there. The whole
  // rule only says so by way of its bearings, so this stays as a check that those don't forbid a
  // step.
  claim if from.distance(to) == 1 and Int(@land.ground(to)) > Int(@waterline) {
    result == match @animal_at(to) {
      some(prey) => prey.side != side and prey.body.size < body.size
      none => true
    }
  }

  1 <= from.distance(to) <= body.reach()
    and are_in_line(from, to)
    and @can_land(body, side, to)
    and @is_way_clear(body, from, to)
}

fn are_in_line(a: Square, b: Square) -> Bool {
  a.column == b.column or a.row == b.row or (a.column - b.column).abs() == (a.row - b.row).abs()
}

fn Board.can_land(self, body: Body, side: Side, square: Square) -> Bool {
  if not (@is_dry(square) or body.can_fly()) { return false }
  prey = @animal_at(square) else return true
  prey.side != side and prey.body.size < body.size
}

fn Board.is_way_clear(self, body: Body, from: Square, to: Square) -> Bool {
  across = (to.column - from.column).clamp(-1, 1)
  up = (to.row - from.row).clamp(-1, 1)
  for step in 1..from.distance(to) {
    square = from.offset(across * step, up * step) else panic("the squares aren't in line")
    if not @can_pass(body, square) { return false }
  }

  true
}

fn Board.can_pass(self, body: Body, square: Square) -> Bool {
  match body.plumage {
    :scales | :feathers => @is_dry(square) and @animal_at(square) is none
    :gliding => @animal_at(square) is none
    :flight => true
  }
}

pub fn Board.destinations(self, animal: Animal) -> List<Square> {
  claim every to: Square {
    result.has(to) == is_legal_move(self, animal.body, animal.side, animal.square, to)
  }

  proof every_square_is_listed()
  squares.filter(to => @can_move(animal.body, animal.side, animal.square, to))
}

pub fn Board.can_take(self, hunter: Animal, prey: Animal) -> Bool {
  claim if @animal_at(prey.square) == prey {
    result == is_legal_move(self, hunter.body, hunter.side, hunter.square, prey.square)
  }

  hunter.body.size > prey.body.size
    and @can_move(hunter.body, hunter.side, hunter.square, prey.square)
}

pub proof fn moves_follow_from_traits(board: Board, a: Animal, b: Animal) {
  require a.body == b.body and a.side == b.side and a.square == b.square
  claim board.destinations(a) == board.destinations(b)
}

// Even a flier needs dry ground to lay on.
pub fn Board.can_nest(self, parent: Square, nest: Square) -> Bool {
  claim result == is_legal_nest(self, parent, nest)

  parent.distance(nest) == 1 and @is_dry(nest) and @animal_at(nest) is none
}

pub fn Board.nests(self, parent: Square) -> List<Square> {
  claim every nest: Square { result.has(nest) == is_legal_nest(self, parent, nest) }

  squares.filter(nest => @can_nest(parent, nest))
}

// The whole rule for a move. It's worded without the helpers above, so that a slip there shows up.
pub spec fn is_legal_move(board: Board, body: Body, side: Side, from: Square, to: Square) -> Bool {
  opaque
  limit = body.stride + (if body.plumage is :gliding | :flight { 1 } else { 0 })
  (across, up) = (to.column - from.column, to.row - from.row)
  heading(from, to) is not none
    and -limit <= across <= limit
    and -limit <= up <= limit
    and (body.plumage == :flight or is_above_water(board, to))
    and (if board.animal_at(to) is some(prey) { prey.side != side and prey.body.size < body.size })
    and every square: Square {
      if is_between(from, square, to) { can_cross(board, body, square) }
    }
}

spec fn is_above_water(board: Board, square: Square) -> Bool {
  Int(board.land.ground(square)) > Int(board.waterline)
}

// A glider crosses water, and a flier also crosses animals.
spec fn can_cross(board: Board, body: Body, square: Square) -> Bool {
  (is_above_water(board, square) or body.plumage is :gliding | :flight)
    and (board.animal_at(square) is none or body.plumage == :flight)
}

// The compass bearing from one square to another, if that's straight or diagonal.
spec fn heading(from: Square, to: Square) -> Int? {
  (across, up) = (to.column - from.column, to.row - from.row)
  if from == to { return none }
  if across == 0 {
    return if up > 0 { 0 } else { 180 }
  }

  if up == 0 {
    return if across > 0 { 90 } else { 270 }
  }

  if across == up {
    return if up > 0 { 45 } else { 225 }
  }

  if across == -up {
    return if up > 0 { 315 } else { 135 }
  }

  none
}

spec fn is_between(from: Square, square: Square, to: Square) -> Bool {
  heading(from, square) is not none and heading(from, square) == heading(square, to)
}

pub spec fn is_legal_nest(board: Board, parent: Square, nest: Square) -> Bool {
  opaque
  nest != parent
    and -1 <= nest.column - parent.column <= 1
    and -1 <= nest.row - parent.row <= 1
    and is_above_water(board, nest)
    and board.animal_at(nest) is none
}
