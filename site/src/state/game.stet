// What the player can do to the match.
import ../rules/position { Play }
import ./latest
import ./shown

pub live can_undo = not shown.is_looking_back and shown.players_last_turn is not none

// In a trial, what the original did with the turn that the player has now.
pub live original_report = if shown.can_take_turn {
  latest.record.original_report(latest.turn)
} else {
  none
}

live repeated = if shown.is_looking_back { none } else { latest.record.as_before() }
pub live can_repeat = @repeated is not none

// Takes the player's turn, if the rules allow it. None is a wait.
pub fn take_turn(choice: Play?) {
  if not shown.can_take_turn { return }
  if choice is some(play) and not latest.position.allows(play) { return }
  _ = latest.save_or_catch_up(latest.with_turn(choice))
}

pub fn repeat_original() {
  if @repeated is some(next) { _ = latest.save_or_catch_up(next) }
}

// Takes back the player's last turn, along with the page's reply to it.
pub fn undo() {
  if @can_undo and shown.players_last_turn is some(turn) {
    _ = latest.save_or_catch_up(latest.record.cut(turn))
  }
}

pub fn try_from_here() {
  if shown.is_looking_back {
    _ = latest.save_or_catch_up(latest.record.tried_from(shown.turn))
  }
}

pub fn back_to_original() {
  turn = latest.record.original?.tried_from else return
  if latest.save_or_catch_up(latest.record.without_trial()) { shown.move_to(turn) }
}

pub fn keep_trial() {
  _ = latest.save_or_catch_up(latest.record.without_original())
}
