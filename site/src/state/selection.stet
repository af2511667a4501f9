// The turn that the player is putting together.
import ../searcher { think }
import ./game
import ../rules/body { Mutation }
import ../rules/land { Square }
import ../rules/position { Play }
import ./shown

var chosen_id: Size? = none

// The change that the child will have, while the player is looking for a nest.
pub var mutation: Mutation? = none

// Either side's animal can be chosen, to see what it can do.
pub live animal = shown.position.board.animals.first_where(it => it.id == @chosen_id)

// It belongs to the person who is to move at the shown turn. Only at the latest can it be played.
pub live is_own_animal = shown.mover_is_person and @animal?.side == shown.position.mover()
pub live can_play_animal = @is_own_animal and not shown.is_looking_back

pub live targets: List<Square> = match @animal {
  some(chosen) if @mutation is not none => shown.position.board.nests(chosen.square)
  some(chosen) => shown.position.board.destinations(chosen)
  none => []
}

// Where a hint says to go, with the animal and the child that it chose.
pub var hinted: Square? = none
pub var is_told_to_wait = false

pub fn is_risky(target: Square) -> Bool {
  chosen = @animal else return false
  @is_own_animal
    and @targets.has(target)
    and shown.position.is_risky(Play { from: chosen.square, to: target, mutation: @mutation })
}

// Sets up the play that the page would make, and leaves the last press to the player.
pub action hint() {
  skip if running

  if not shown.mover_is_person { return }
  decision = await think(shown.record, :fierce)
  @is_told_to_wait = decision.choice is none
  play = decision.choice else return
  @chosen_id = shown.position.board.animal_at(play.from)?.id
  @mutation = play.mutation
  @hinted = play.to
}

fn drop_hint() {
  hint.stop()
  @hinted = none
  @is_told_to_wait = false
}

pub fn clear() {
  drop_hint()
  @chosen_id = none
  @mutation = none
}

// Moves along the timeline.
pub fn go_to(turn: Size) {
  if turn == shown.turn { return }
  clear()
  shown.move_to(turn)
}

pub fn toggle(wanted: Mutation) {
  drop_hint()
  @mutation = if @mutation == wanted { none } else { wanted }
}

pub fn press(square: Square) {
  if @animal is some(chosen) and @can_play_animal and @targets.has(square) {
    game.take_turn(Play { from: chosen.square, to: square, mutation: @mutation })
    clear()
    return
  }

  pressed = shown.position.board.animal_at(square)?.id
  was_chosen = pressed == @chosen_id
  clear()
  if not was_chosen { @chosen_id = pressed }
}

// Another tab can move the match on while a child is waiting for its nest.
task forget_plan {
  restart on shown.record

  drop_hint()
  @mutation = none
}
