// The controls that put a picked animal down, along with its child and any hint. Each does so even
// if the match refuses the change, and no other file puts one down. So an animal stays picked
// through Try from here, Keep this line, the page's reply and another tab's turn.
import ../opponent/search { Skill }
import ../rules/board { Side }
import ../rules/land { Square }
import ../rules/position { Play }
import ../rules/worlds { World }
import ./latest
import ./selection
import ./shown
import ./trial

pub live can_undo = not shown.is_looking_back and shown.players_last_turn is not none

// A marked square makes the play. Any other picks the animal there, unless that was just put down.
pub fn press_square(square: Square) {
  if selection.play_to(square) is some(play) { return take_turn(play) }
  was_picked = selection.animal?.square == square
  selection.put_down()
  if not was_picked { selection.pick(square) }
}

pub fn press_escape() { selection.put_down() }

// Takes the player's turn, if the rules allow it. None is a wait.
pub fn take_turn(choice: Play?) {
  selection.put_down()
  if not shown.can_take_turn { return }
  if choice is some(play) and not latest.position.allows(play) { return }
  _ = latest.save_or_catch_up(latest.with_turn(choice))
}

// Takes back the player's last turn, along with the page's reply to it.
pub fn undo() {
  selection.put_down()
  if @can_undo and shown.players_last_turn is some(turn) {
    _ = latest.save_or_catch_up(latest.record.cut(turn))
  }
}

// Moves along the timeline. Picking the turn that's already shown does nothing.
pub fn go_to(turn: Size) {
  if turn == shown.turn { return }
  selection.put_down()
  shown.move_to(turn)
}

pub fn repeat_original() {
  selection.put_down()
  trial.repeat_original()
}

pub fn back_to_original() {
  selection.put_down()
  trial.back_to_original()
}

pub fn begin_match(world: World, opponent: Skill?, side: Side) {
  selection.put_down()
  latest.start(world, opponent, side)
}
