// The turn of the match that this tab shows, and what the player can do there.
import ../record { Record }
import ../rules/history { replay }
import ../rules/position { Play }
import ../rules/undo { last_turn_by_person }
import ./latest

// The match as far as the turn that the player went back to. It holds while the match has all of
// those turns, and more.
var bookmark: Record? = none

live shown_turn = match @bookmark {
  some(past) if latest.record.begins_with(past) => min(past.choices.size, latest.position.turn)
  else => latest.position.turn
}

pub live is_looking_back = @shown_turn < latest.position.turn

// The match as far as the shown turn. Only the timeline and the field notes see beyond it.
pub live shown_record = latest.record.cut(@shown_turn).without_original()

pub live story = if @is_looking_back {
  replay(@shown_record.world, @shown_record.choices)
} else {
  latest.history
}

pub live now = @story.position

// The turns that there were when the player last used the timeline, less any that have gone since.
var browsed: Record? = none

// This many turns are old news, and bring up no title card or ending.
pub live old_turns = if @is_looking_back {
  latest.position.turn
} else {
  @browsed?.turns_in_common(latest.record) else 0
}

pub live is_person_to_play = not @now.is_over() and @now.mover() != latest.record.pages_side()
pub live is_players_turn = @is_person_to_play and not @is_looking_back

live players_last_turn = last_turn_by_person(@now.turn, latest.record.pages_side())
pub live can_undo = not @is_looking_back and @players_last_turn is not none

// The player's last turn, and any that the page has taken since.
pub live recent_reports = @story.reports[(@players_last_turn else 0)..]

// In a trial, what the original did with the turn that the player has now.
pub live original_report = if @is_players_turn {
  latest.record.original_report(latest.position.turn)
} else {
  none
}

live repeated = if @is_looking_back { none } else { latest.record.as_before() }
pub live can_repeat = @repeated is not none

pub fn show(turn: Size) {
  @bookmark = if turn < latest.position.turn { latest.record.cut(turn) } else { none }
  @browsed = latest.record.cut(latest.position.turn)
}

// Turns that have gone are forgotten, so that they count as new if they're played again.
task follow_match {
  restart on latest.record

  if not @is_looking_back { @bookmark = none }
  @browsed = latest.record.cut(@old_turns)
}

// Takes the player's turn, if the rules allow it. None is a wait.
pub fn take_turn(choice: Play?) {
  if not @is_players_turn { return }
  if choice is some(play) and not latest.position.allows(play) { return }
  _ = latest.save_or_catch_up(latest.with_turn(choice))
}

pub fn repeat_original() {
  if @repeated is some(next) { _ = latest.save_or_catch_up(next) }
}

// Takes back the player's last turn, along with the page's reply to it.
pub fn undo() {
  if @can_undo and @players_last_turn is some(turn) {
    _ = latest.save_or_catch_up(latest.record.cut(turn))
  }
}

pub fn try_from_here() {
  if @is_looking_back {
    _ = latest.save_or_catch_up(latest.record.tried_from(@now.turn))
  }
}

pub fn back_to_original() {
  turn = latest.record.original?.tried_from else return
  if latest.save_or_catch_up(latest.record.without_trial()) { show(turn) }
}

pub fn keep_trial() {
  _ = latest.save_or_catch_up(latest.record.without_original())
}
