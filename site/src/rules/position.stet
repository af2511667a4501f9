// One moment of a match, and how a turn leads to the next.
import json { Json }
import ./board {
  Animal, Board, Side, are_in_birth_order, is_legal_move, is_legal_nest, is_well_placed,
}
import ./body { Mutation, is_one_step_apart }
import ./calendar { Age, Calendar, eggs_per_age, last_turn, turns_per_age }
import ./extinction { survivors }
import ./land { Square, squares }

// With a mutation, the animal stays where it is and hatches a child at `to`. Without one, it moves.
pub data Play { from: Square, to: Square, mutation: Mutation? = none }
pub Play is Json

pub type Turn = Int where 0 <= it <= last_turn

pub type Position {
  pub readonly board: Board,
  pub readonly calendar: Frozen<Calendar>,
  // The number of turns that have been taken.
  pub readonly turn: Turn,
  pub readonly next_id: Size,
  // The side of each egg that has hatched in this age.
  hatched: List<Side> = [],
}
  claim is_well_placed(@board)
  claim are_in_birth_order(@board.animals)
    and every animal in @board.animals { animal.id < @next_id }
  claim @next_id <= squares.size + @turn
  // No side hatches more than three eggs in an age.
  claim every side: Side { @hatched.count(it => it == side) <= 3 }

pub fn Position.new(take board: Board, take calendar: Calendar, turn: Turn = 0) -> Position {
  proved require is_well_placed(board) and board.animals.size <= squares.size
  proved require every index, animal in board.animals { animal.id == index }

  next_id = board.animals.size
  Position { board, calendar: Frozen.of(calendar), turn, next_id }
}

// A match ends with the calendar, or as soon as a side has died out.
pub fn Position.is_over(self) -> Bool {
  spec are_both_alive = every side: Side {
    any animal in @board.animals { animal.side == side }
  }

  claim result == (@turn == 50 or not are_both_alive)

  @turn == last_turn or @board.head_count(:indigo) == 0 or @board.head_count(:rust) == 0
}

pub fn Position.mover(self) -> Side {
  if @turn % 2 == 0 { :indigo } else { :rust }
}

// This is also the number of ages that have ended.
pub fn Position.age_index(self) -> Int { @turn / turns_per_age }

// The present age, and those after it.
pub fn Position.coming_ages(self) -> [Age] { @calendar[@age_index()..] }

pub fn Position.eggs(self, side: Side) -> Int { eggs_per_age - @hatched.count(it => it == side) }

pub fn Position.allows(self, play: Play) -> Bool {
  claim result == is_legal_play(self, play)

  animal = @board.animal_at(play.from) else return false
  if @is_over() or animal.side != @mover() { return false }
  mutation = play.mutation else return @board.can_move(animal.body, animal.side, play.from, play.to)
  @eggs(animal.side) > 0
    and animal.body.child(mutation) is not none
    and @board.can_nest(play.from, play.to)
}

// Indigo goes first, and the sides take turns.
pub spec fn is_legal_play(position: Position, play: Play) -> Bool {
  animal = position.board.animal_at(play.from) else return false
  if position.is_over() or position.turn % 2 != Int(animal.side == :rust) { return false }
  if play.mutation is not none { return can_hatch(position, animal, play) }
  is_legal_move(position.board, animal.body, animal.side, play.from, play.to)
}

// Whether this turn can be taken. None is a wait.
pub spec fn is_allowed(position: Position, choice: Play?) -> Bool {
  not position.is_over() and (if choice is some(play) { position.allows(play) })
}

// Every move and every hatching that's open to the side whose turn it is.
pub fn Position.plays(self) -> List<Play> {
  claim every play in result { @allows(play) }
  claim every play: Play {
    if @allows(play) { result.has(play) }
  }

  if @is_over() { return [] }
  herd = @board.herd(@mover())
  plays = herd.flat_map(animal => @moves(animal) + @hatchings(animal))
  prove every play: Play {
    if @allows(play) { plays.has(play) }
  } by {
    if @board.animal_at(play.from) is some(animal) {
      prove herd.has(animal)
      prove @moves(animal).has(play) or @hatchings(animal).has(play)
      prove (@moves(animal) + @hatchings(animal)).has(play)
    }
  }

  plays
}

fn Position.moves(self, animal: Animal) -> List<Play> {
  claim every play: Play {
    result.has(play)
      == (play.from == animal.square
        and play.mutation is none
        and is_legal_move(@board, animal.body, animal.side, play.from, play.to))
  }

  @board.destinations(animal).map(to => Play { from: animal.square, to })
}

fn Position.hatchings(self, parent: Animal) -> List<Play> {
  claim every play in result { play.from == parent.square and can_hatch(self, parent, play) }
  claim every play: Play {
    if play.from == parent.square and can_hatch(self, parent, play) { result.has(play) }
  }

  if @eggs(parent.side) <= 0 { return [] }
  nests = @board.nests(parent.square)
  prove every to in nests { nests.has(to) and is_legal_nest(@board, parent.square, to) }
  mutations = Mutation.all.filter(mutation => parent.body.child(mutation) is not none)
  plays =
    mutations.flat_map(mutation => nests.map(to => Play { from: parent.square, to, mutation }))
  prove every play: Play {
    if play.from == parent.square and can_hatch(self, parent, play) { plays.has(play) }
  } by {
    if play.mutation is some(mutation) {
      prove mutations.has(mutation) and nests.has(play.to)
      prove nests.map(to => Play { from: parent.square, to, mutation }).has(play)
    }
  }

  plays
}

spec fn can_hatch(position: Position, parent: Animal, play: Play) -> Bool {
  play.mutation is some(mutation)
    and parent.body.child(mutation) is not none
    and position.eggs(parent.side) >= 1
    and is_legal_nest(position.board, play.from, play.to)
}

// The child that this play hatches, if it's a hatching.
pub fn Position.hatchling(self, play: Play) -> Animal? {
  claim if result is some(child) {
    @board.animal_at(play.from) is some(parent)
      and is_one_step_apart(parent.body, child.body)
      and child.side == parent.side
  }

  mutation = try play.mutation
  parent = try @board.animal_at(play.from)
  Animal { id: @next_id, side: parent.side, body: try parent.body.child(mutation), square: play.to }
}

// The board once a play has been made, and before the calendar has had its say. None is a wait.
pub fn Position.board_after(self, choice: Play?) -> Board {
  claim result.land == @board.land and result.waterline == @board.waterline
  claim if choice is none { result.animals == @board.animals }
  claim if choice is some(play) and @allows(play) {
    is_well_placed(result) and are_in_birth_order(result.animals)
  }

  // A hatching adds the child that was chosen, and disturbs nobody.
  claim if choice is some(play)
      and play.mutation is some(mutation)
      and @board.animal_at(play.from) is some(parent)
      and parent.body.child(mutation) is some(body) {
    result.animals
      == @board.animals + [Animal { id: @next_id, side: parent.side, body, square: play.to }]
  }

  // After a move, the mover is on its new square, its prey is gone and the rest are as they were.
  claim if choice is some(play)
      and play.mutation is none
      and play.from != play.to
      and @board.animal_at(play.from) is some(mover) {
    every animal: Animal {
      is_bystander =
        @board.animals.has(animal) and animal.square != play.from and animal.square != play.to
      result.animals.has(animal) == (is_bystander or animal == Animal { ..mover, square: play.to })
    }
  }

  play = choice else return @board
  if @hatchling(play) is some(child) {
    return Board { ..@board, animals: copy @board.animals + [child] }
  }

  spared = @board.animals.filter(animal => animal.square != play.to)
  animals = spared.map(animal => {
    if animal.square == play.from { Animal { ..animal, square: play.to } } else { animal }
  })

  Board { ..@board, animals }
}

// Whether an enemy could take the animal that this play moves or hatches, where it ends up. If an
// age ends first, that can kill the hunter, or whatever stood in its way.
pub fn Position.is_risky(self, play: Play) -> Bool {
  if not @allows(play) { return false }
  next = @after(play)
  if next.is_over() { return false }
  board = next.board
  arrival = board.animal_at(play.to) else return false
  board.animals.any(hunter => board.can_take(hunter, arrival))
}

// The age that will end with this turn, if one will.
pub fn Position.closing_age(self) -> Age? {
  if (@turn + 1) % turns_per_age == 0 { @calendar[@age_index()] } else { none }
}

pub fn Position.after(self, choice: Play?) -> Position {
  // This is is_allowed, spelled out because it's checked as the page runs.
  require not @is_over() and (if choice is some(play) { @allows(play) })
  claim never panics
  claim result.turn == @turn + 1 and result.calendar == @calendar

  // The calendar strikes after every tenth turn, with the age that it posted, and at no other time.
  spec played = @board_after(choice)
  claim if result.turn % 10 != 0 { result.board == played }
  claim if result.turn % 10 == 0 {
    age = @calendar[result.turn / 10 - 1]
    result.board.animals == survivors(played, age) and result.board.waterline == age.flood
  }

  claim result.board.land == @board.land

  // A hatching costs its own side one egg, and each age brings three new ones.
  claim every side: Side {
    has_hatched = side == @mover() and choice is some(play) and play.mutation is not none
    result.eggs(side) == if result.turn % 10 == 0 { 3 } else { @eggs(side) - Int(has_hatched) }
  }

  var next = Position { ..copy self, board: @board_after(choice), turn: @turn + 1 }
  if choice is some(play) and play.mutation is not none {
    next.next_id += 1
    next.hatched.push(@mover())
  }

  if @closing_age() is some(age) {
    next.board.animals = survivors(next.board, age)
    next.board.waterline = age.flood
    next.hatched.clear()
  }

  next
}

// The board that this age would strike, if both sides waited until it ended.
pub fn Position.board_facing(self, age_index: Int) -> Board {
  require @age_index() <= age_index < @calendar.size
  claim never panics except ["deep recursion"]

  if age_index == @age_index() { return copy @board }
  (board, age) = (@board_facing(age_index - 1), @calendar[age_index - 1])
  Board { ..board, waterline: age.flood, animals: survivors(board, age) }
}

pub proof fn waiting_brings_the_board_that_was_foreseen(position: Position, age_index: Int) {
  require position.age_index() <= age_index < 5
  decreases last_turn - position.turn

  spec eve = waiting_until(position, 10 * age_index + 9)
  claim eve.is_over() or eve.board == position.board_facing(age_index)

  if position.turn < 10 * age_index + 9 and not position.is_over() {
    a_wait_changes_no_forecast(position, age_index)
    waiting_brings_the_board_that_was_foreseen(position.after(none), age_index)
  }
}

spec fn waiting_until(position: Position, turn: Int) -> Position {
  decreases last_turn - position.turn

  if position.turn >= turn or position.is_over() { return position }
  waiting_until(position.after(none), turn)
}

proof fn a_wait_changes_no_forecast(position: Position, age_index: Int) {
  require not position.is_over() and position.after(none).age_index() <= age_index < 5
  claim position.after(none).board_facing(age_index) == position.board_facing(age_index)

  if position.after(none).age_index() < age_index {
    a_wait_changes_no_forecast(position, age_index - 1)
  }
}

// The side with more animals alive, or none if they're level.
pub fn Position.leader(self) -> Side? {
  claim every side: Side {
    (result == side) == (2 * @board.animals.count(it => it.side == side) > @board.animals.size)
  }

  lead = @board.head_count(:indigo) - @board.head_count(:rust)
  if lead > 0 { :indigo } else if lead < 0 { :rust } else { none }
}
