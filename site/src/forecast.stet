// The age that the page is warning about. That's the present one, unless the player is looking
// ahead.
import ./game
import ./rules/board { Animal }
import ./rules/calendar { Age }
import ./rules/extinction { Cause, fate }

pub var previewed: Int? = none

pub live age: Age? = if game.now.is_over() {
  none
} else {
  game.now.calendar[@previewed else game.now.age_index()]
}

pub fn toggle_preview(index: Int) {
  @previewed = if index == @previewed or index == game.now.age_index() { none } else { index }
}

// What would become of the animal if that age ended with the board as it is.
pub fn fate_of(animal: Animal) -> Cause? { fate(game.now.board, try @age, animal) }

task return_to_present {
  restart on game.record

  @previewed = none
}
