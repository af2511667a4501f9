// The age that the page is warning about. That's the present one, unless the player is looking
// ahead.
import ../rules/board { Animal, Board, Side }
import ../rules/body { Body }
import ../rules/calendar { Age }
import ../rules/extinction { Doom, demand, doom }
import ../rules/land { squares }
import ./shown

pub var previewed: Int? = none

live horizon = @previewed else shown.position.age_index()

pub live age: Age? = if shown.position.is_over() { none } else { shown.position.calendar[@horizon] }

pub fn toggle_preview(index: Int) {
  @previewed = if index == @previewed or index == shown.position.age_index() { none } else { index }
}

// What would become of the animal by the end of that age, if both sides waited until then.
pub fn doom_of(animal: Animal) -> Doom? {
  if shown.position.is_over() { return none }
  doom(
    shown.position.board,
    shown.position.calendar[shown.position.age_index()..@horizon + 1],
    animal,
  )
}

// The same for a child that hatched now, over all the ages to come. It has no nest yet, so this
// supposes that it reaches the highest ground.
pub fn doom_of_child(body: Body) -> Doom? {
  board = shown.position.board
  square = squares.max_by(it => Int(board.land.ground(it))) else panic("a board has squares")
  child = Animal { id: shown.position.next_id, side: shown.position.mover(), body, square }
  doom(Board { ..board, animals: board.animals + [child] }, shown.position.coming_ages(), child)
}

// What the herd would ask of that age's food, if both sides waited until then.
pub fn demand_of(side: Side) -> Int {
  demand(shown.position.board_facing(@horizon), shown.position.calendar[@horizon], side)
}

task return_to_present {
  restart on shown.record

  @previewed = none
}
