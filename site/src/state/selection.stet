// The turn that the player is putting together.
import ../rules/body { Mutation }
import ../rules/land { Square }
import ../rules/position { Play }
import ../searcher { think }
import ./shown

var chosen_id: Size? = none

// The change that the child will have, while the player is looking for a nest.
pub var mutation: Mutation? = none

// Either side's animal can be chosen, to see what it can do.
pub live animal = shown.position.board.animals.first_where(it => it.id == @chosen_id)

// It belongs to the person who is to move at the shown turn. Only at the latest can it be played.
pub live is_own_animal = shown.mover_is_person and @animal?.side == shown.position.mover()
pub live can_play_animal = @is_own_animal and not shown.is_looking_back

pub live targets: List<Square> = match @animal {
  some(chosen) if @mutation is not none => shown.position.board.nests(chosen.square)
  some(chosen) => shown.position.board.destinations(chosen)
  none => []
}

// Where a hint says to go, with the animal and the child that it chose.
pub var hinted: Square? = none
pub var is_told_to_wait = false

// The play that pressing this square would make now, if there is one.
pub fn play_to(target: Square) -> Play? {
  chosen = try @animal
  if not (@can_play_animal and @targets.has(target)) { return none }
  Play { from: chosen.square, to: target, mutation: @mutation }
}

pub fn is_risky(target: Square) -> Bool {
  chosen = @animal else return false
  @is_own_animal
    and @targets.has(target)
    and shown.position.is_risky(Play { from: chosen.square, to: target, mutation: @mutation })
}

// Sets up the play that the page would make, and leaves the last press to the player.
pub action hint() {
  skip if running

  if not shown.mover_is_person { return }
  decision = await think(shown.record, :fierce)
  @is_told_to_wait = decision.choice is none
  play = decision.choice else return
  pick(play.from)
  @mutation = play.mutation
  @hinted = play.to
}

fn drop_hint() {
  hint.stop()
  @hinted = none
  @is_told_to_wait = false
}

pub fn pick(square: Square) { @chosen_id = shown.position.board.animal_at(square)?.id }

// controls.stet says when.
pub fn put_down() {
  drop_hint()
  @chosen_id = none
  @mutation = none
}

pub fn toggle(wanted: Mutation) {
  drop_hint()
  @mutation = if @mutation == wanted { none } else { wanted }
}

// Another tab can move the match on while a child is waiting for its nest.
task forget_plan {
  restart on shown.record

  drop_hint()
  @mutation = none
}
