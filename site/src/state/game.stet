// What the player can do to the match.
import ../rules/position { Play }
import ./latest
import ./shown

pub live can_undo = not shown.is_looking_back and shown.players_last_turn is not none

// Takes the player's turn, if the rules allow it. None is a wait.
pub fn take_turn(choice: Play?) {
  if not shown.can_take_turn { return }
  if choice is some(play) and not latest.position.allows(play) { return }
  _ = latest.save_or_catch_up(latest.with_turn(choice))
}

// Takes back the player's last turn, along with the page's reply to it.
pub fn undo() {
  if @can_undo and shown.players_last_turn is some(turn) {
    _ = latest.save_or_catch_up(latest.record.cut(turn))
  }
}
