// The turn that the player is putting together.
import ./game
import ./rules/body { Mutation }
import ./rules/land { Square }
import ./rules/position { Play }

var chosen_id: Size? = none

// The change that the child will have, while the player is looking for a nest.
pub var mutation: Mutation? = none

// Either side's animal can be chosen, to see what it can do.
pub live animal = game.now.board.animals.first_where(it => it.id == @chosen_id)
pub live can_act = game.is_players_turn and @animal?.side == game.now.mover()

pub live targets: List<Square> = match @animal {
  some(chosen) if @mutation is not none => game.now.board.nests(chosen.square)
  some(chosen) => game.now.board.destinations(chosen)
  none => []
}

pub fn clear() {
  @chosen_id = none
  @mutation = none
}

pub fn toggle(wanted: Mutation) {
  @mutation = if @mutation == wanted { none } else { wanted }
}

pub fn press(square: Square) {
  if @animal is some(chosen) and @can_act and @targets.has(square) {
    game.take_turn(Play { from: chosen.square, to: square, mutation: @mutation })
    clear()
    return
  }

  pressed = game.now.board.animal_at(square)?.id
  was_chosen = pressed == @chosen_id
  clear()
  if not was_chosen { @chosen_id = pressed }
}

// Another tab can move the match on while a child is waiting for its nest.
task forget_child {
  restart on game.record

  @mutation = none
}
