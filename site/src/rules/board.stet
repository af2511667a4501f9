// The animals on the land, and where their traits let them go.
import ./body { Body }
import ./land { Ground, Land, Square, squares }

pub table Side | title: Str {
  indigo       | "Indigo"
  rust         | "Rust"
}

pub fn Side.other(self) -> Side {
  if self == :indigo { :rust } else { :indigo }
}

// Animals are numbered in the order of their birth.
pub data Animal { key id: Size, side: Side, body: Body, square: Square }

pub data Board {
  land: Frozen<Land>,
  // The highest ground that's under water.
  waterline: Ground = :sea,
  animals: List<Animal>,
}

pub fn Board.animal_at(self, square: Square) -> Animal? {
  @animals.first_where(animal => animal.square == square)
}

pub fn Board.herd(self, side: Side) -> List<Animal> {
  @animals.filter(animal => animal.side == side)
}

pub fn Board.head_count(self, side: Side) -> Int { @animals.count(animal => animal.side == side) }

pub fn Board.is_dry(self, square: Square) -> Bool { @land.ground(square).is_above(@waterline) }

// This is told nothing about the mover but its traits, its side and where it stands.
pub fn Board.can_move(self, body: Body, side: Side, from: Square, to: Square) -> Bool {
  spec limit = body.stride + (if body.plumage is :gliding | :flight { 1 } else { 0 })
  spec is_land = Int(@land.ground(to)) > Int(@waterline)
  claim if result {
    -limit <= to.column - from.column <= limit and -limit <= to.row - from.row <= limit
  }

  claim if result and body.plumage != :flight { is_land }
  claim if result and @animal_at(to) is some(prey) {
    prey.side != side and prey.body.size < body.size
  }

  // Any animal can step onto the dry ground beside it, and take a smaller enemy there.
  claim if from.distance(to) == 1 and is_land {
    result == match @animal_at(to) {
      some(prey) => prey.side != side and prey.body.size < body.size
      none => true
    }
  }

  1 <= from.distance(to) <= body.reach()
    and are_in_line(from, to)
    and @can_land(body, side, to)
    and @is_way_clear(body, from, to)
}

fn are_in_line(a: Square, b: Square) -> Bool {
  a.column == b.column or a.row == b.row or (a.column - b.column).abs() == (a.row - b.row).abs()
}

fn Board.can_land(self, body: Body, side: Side, square: Square) -> Bool {
  if not (@is_dry(square) or body.can_fly()) { return false }
  prey = @animal_at(square) else return true
  prey.side != side and prey.body.size < body.size
}

fn Board.is_way_clear(self, body: Body, from: Square, to: Square) -> Bool {
  across = (to.column - from.column).clamp(-1, 1)
  up = (to.row - from.row).clamp(-1, 1)
  for step in 1..from.distance(to) {
    square = from.offset(across * step, up * step) else panic("the squares aren't in line")
    if not @can_pass(body, square) { return false }
  }

  true
}

fn Board.can_pass(self, body: Body, square: Square) -> Bool {
  match body.plumage {
    :scales | :feathers => @is_dry(square) and @animal_at(square) is none
    :gliding => @animal_at(square) is none
    :flight => true
  }
}

pub fn Board.destinations(self, animal: Animal) -> List<Square> {
  squares.filter(to => @can_move(animal.body, animal.side, animal.square, to))
}

pub fn Board.can_take(self, hunter: Animal, prey: Animal) -> Bool {
  hunter.body.size > prey.body.size
    and @can_move(hunter.body, hunter.side, hunter.square, prey.square)
}

pub proof fn moves_follow_from_traits(board: Board, a: Animal, b: Animal) {
  require a.body == b.body and a.side == b.side and a.square == b.square
  claim board.destinations(a) == board.destinations(b)
}

// Even a flier needs dry ground to lay on.
pub fn Board.can_nest(self, parent: Square, nest: Square) -> Bool {
  parent.distance(nest) == 1 and @is_dry(nest) and @animal_at(nest) is none
}

pub fn Board.nests(self, parent: Square) -> List<Square> {
  squares.filter(nest => @can_nest(parent, nest))
}
