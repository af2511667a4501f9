// A match with its past: every animal that has lived, and what happened on every turn.
import ./board { Animal, Board, Side }
import ./body { Body, Mutation, founder, is_one_step_apart }
import ./calendar { Age }
import ./extinction { Cause, fate }
import ./land { Square }
import ./position { Play, Position, is_allowed }
import ./worlds { World }

// `born` is the number of the turn, counting from 1. A founder has 0, and no parent.
pub data Life { key id: Size, side: Side, body: Body, parent: Size?, born: Int }

pub data Death { animal: Animal, cause: Cause }

pub type Deed =
  | waited
  | moved(animal: Animal, to: Square)
  | took(hunter: Animal, prey: Animal)
  | hatched(parent: Animal, mutation: Mutation, child: Animal)

pub data Extinction { age: Age, deaths: List<Death> }

pub data Report { key turn: Int, side: Side, deed: Deed, extinction: Extinction? }

pub type History {
  pub readonly position: Position,
  // An animal's id is its place in this list.
  pub readonly lives: List<Life>,
  pub readonly reports: List<Report> = [],
  // The board after each turn, from the opening on.
  boards: List<Board>,
}
  // Every animal is a founder, or is exactly one trait step from an older one of its own side.
  claim every id, life in @lives {
    life.id == id and match life.parent {
      some(parent) => parent < id and is_child_of(life, @lives[parent])
      none => life.body == founder
    }
  }
  // An animal on the board keeps the body and the side that it was born with.
  claim every animal in @position.board.animals { is_recorded(animal, @lives) }
  claim @position.next_id == @lives.size
  claim @reports.size == @position.turn
  claim @boards.size == @position.turn + 1

spec fn is_child_of(child: Life, parent: Life) -> Bool {
  child.side == parent.side and is_one_step_apart(parent.body, child.body)
}

spec fn is_recorded(animal: Animal, lives: [Life]) -> Bool {
  lives.get(animal.id) is some(life) and life.body == animal.body and life.side == animal.side
}

pub fn History.new(world: World) -> History {
  position = world.opening()
  lives = position.board.animals.map(animal => life_of(animal, none, 0))
  boards: List<Board> = [position.board]
  History { position, lives, boards }
}

fn life_of(animal: Animal, parent: Size?, born: Int) -> Life {
  Life { id: animal.id, side: animal.side, body: animal.body, parent, born }
}

// Returns false, and changes nothing, if the rules don't allow it. None is a wait.
pub fn History.take_turn(edit self, choice: Play?) -> Bool {
  spec start = old @position
  claim result == is_allowed(start, choice)
  claim if result { @position == start.after(choice) } else { identical(self, old self) }

  // The past is never rewritten. A hatching adds one life, whose parent is the animal that laid it.
  claim if result {
    if choice is some(play) and play.mutation is some(mutation) {
      @lives.last() is some(child)
        and @lives == old @lives + [child]
        and start.board.animal_at(play.from) is some(parent)
        and child.parent == parent.id
        and child.body == parent.body.child(mutation)
        and child.born == @position.turn
    } else {
      @lives == old @lives
    }
  }

  claim if result { @reports == old @reports + [report_of(start, choice)] }
  claim if result { @boards == old @boards + [@position.board] }

  if @position.is_over() { return false }
  if choice is some(play) and not @position.allows(play) { return false }

  report = report_of(@position, choice)
  if report.deed is :hatched(parent, _, child) {
    @lives.push(life_of(child, parent.id, report.turn))
  }

  @reports.push(report)
  @position = @position.after(choice)
  @boards.push(@position.board)
  true
}

fn report_of(position: Position, choice: Play?) -> Report {
  proved require is_allowed(position, choice)
  claim result.turn == position.turn + 1
  claim carries_out(position, choice, result.deed)
  claim (result.extinction is not none) == (result.turn % 10 == 0)

  // An age's toll names just the animals that it kills, each with the cause.
  spec played = position.board_after(choice)
  claim if result.extinction is some(extinction) {
    extinction.age == position.calendar[result.turn / 10 - 1] and every death: Death {
      extinction.deaths.has(death)
        == (played.animals.has(death.animal)
          and fate(played, extinction.age, death.animal) == death.cause)
    }
  }

  board = position.board_after(choice)
  extinction = position.closing_age().map(age => {
    deaths =
      board.animals.filter_map(animal => Death { animal, cause: try fate(board, age, animal) })
    Extinction { age, deaths }
  })

  Report {
    turn: position.turn + 1,
    side: position.mover(),
    deed: deed_of(position, choice),
    extinction,
  }
}

fn deed_of(position: Position, choice: Play?) -> Deed {
  play = choice else return :waited
  animal = position.board.animal_at(play.from) else panic("a play starts from an animal")
  if play.mutation is some(mutation) and position.hatchling(play) is some(child) {
    return :hatched(animal, mutation, child)
  }

  match position.board.animal_at(play.to) {
    some(prey) => :took(animal, prey)
    none => :moved(animal, play.to)
  }
}

// Whether the choice has the deed's squares, and hatches a child with the same traits if that did.
pub spec fn carries_out(position: Position, choice: Play?, deed: Deed) -> Bool {
  match deed {
    :waited => choice is none
    :moved(animal, to) => choice == Play { from: animal.square, to }
    :took(hunter, prey) => choice == Play { from: hunter.square, to: prey.square }
    :hatched(parent, _, child) => choice is some(play)
      and play.from == parent.square
      and play.to == child.square
      and position.hatchling(play)?.body == child.body
  }
}

pub fn Report.deaths(self) -> List<Death> {
  var deaths = List<Death>()
  if @deed is :took(_, prey) { deaths.push(Death { animal: prey, cause: :taken }) }
  if @extinction is some(extinction) { deaths.extend(extinction.deaths) }
  deaths
}

pub fn History.cause_of_death(self, id: Size) -> Cause? {
  @reports.flat_map(report => report.deaths()).first_where(death => death.animal.id == id)?.cause
}

// How many animals the side had alive at each turn, from the opening on.
pub fn History.head_counts(self, side: Side) -> List<Int> {
  claim result.size == @position.turn + 1
  claim every turn, board in @boards { result[turn] == board.animals.count(it => it.side == side) }

  @boards.map(board => board.head_count(side))
}

// Plays the choices in order. Saved ones can't be trusted, so it stops at the first that's illegal.
pub fn replay(world: World, choices: [Play?]) -> History {
  claim never panics
  claim result.position.calendar == world.opening().calendar
  claim result.position.turn <= choices.size
  claim if choices.get(result.position.turn) is some(refused) {
    not is_allowed(result.position, refused)
  }

  // It plays those very turns, and keeps the board that each of them led to.
  claim result.position == position_at(world, choices, result.position.turn)
  claim every turn in 0..result.position.turn {
    is_allowed(position_at(world, choices, turn), choices[turn])
  }

  claim every turn, board in result.boards { board == position_at(world, choices, turn).board }
  claim every turn, report in result.reports {
    carries_out(position_at(world, choices, turn), choices[turn], report.deed)
  }

  var history = History(world)
  for index, choice in choices {
    invariant history.position.turn == index
    invariant history.position.calendar == world.opening().calendar
    invariant history.position == position_at(world, choices, index)
    invariant every turn in 0..index {
      is_allowed(position_at(world, choices, turn), choices[turn])
    }

    invariant every turn, board in history.boards {
      board == position_at(world, choices, turn).board
    }

    invariant every turn, report in history.reports {
      carries_out(position_at(world, choices, turn), choices[turn], report.deed)
    }

    if not history.take_turn(choice) { break }
  }

  history
}

// The position that a match had after this many turns.
pub spec fn position_at(world: World, choices: [Play?], turn: Int) -> Position {
  decreases turn

  if turn <= 0 or turn > choices.size { return world.opening() }
  (before, choice) = (position_at(world, choices, turn - 1), choices[turn - 1])
  if is_allowed(before, choice) { before.after(choice) } else { before }
}

// This is how the page finds an earlier turn.
pub proof fn replaying_the_first_turns_gives_the_position_then(
  world: World,
  choices: [Play?],
  turn: Size,
) {
  require turn <= replay(world, choices).position.turn

  spec past = replay(world, choices[..turn]).position
  claim past.turn == turn and past == position_at(world, choices, turn)

  later_turns_change_nothing(world, choices, turn, past.turn)
}

proof fn later_turns_change_nothing(world: World, choices: [Play?], kept: Size, turn: Size) {
  require turn <= kept <= choices.size
  claim position_at(world, choices[..kept], turn) == position_at(world, choices, turn)

  if turn > 0 { later_turns_change_nothing(world, choices, kept, turn - 1) }
}
