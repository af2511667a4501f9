// The age that the page is warning about. That's the present one, unless the player is looking
// ahead.
import ./game
import ../rules/board { Animal, Board, Side }
import ../rules/body { Body }
import ../rules/calendar { Age }
import ../rules/extinction { Doom, demand, doom }
import ../rules/land { squares }

pub var previewed: Int? = none

live horizon = @previewed else game.now.age_index()

pub live age: Age? = if game.now.is_over() { none } else { game.now.calendar[@horizon] }

pub fn toggle_preview(index: Int) {
  @previewed = if index == @previewed or index == game.now.age_index() { none } else { index }
}

// What would become of the animal by the end of that age, if both sides waited until then.
pub fn doom_of(animal: Animal) -> Doom? {
  if game.now.is_over() { return none }
  doom(game.now.board, game.now.calendar[game.now.age_index()..@horizon + 1], animal)
}

// The same for a child that hatched now, over all the ages to come. It has no nest yet, so this
// supposes that it reaches the highest ground.
pub fn doom_of_child(body: Body) -> Doom? {
  board = game.now.board
  square = squares.max_by(it => Int(board.land.ground(it))) else panic("a board has squares")
  child = Animal { id: game.now.next_id, side: game.now.mover(), body, square }
  doom(Board { ..board, animals: board.animals + [child] }, game.now.coming_ages(), child)
}

// What the herd would ask of that age's food, if both sides waited until then.
pub fn demand_of(side: Side) -> Int {
  demand(game.now.board_facing(@horizon), game.now.calendar[@horizon], side)
}

task return_to_present {
  restart on game.shown_record

  @previewed = none
}
