// The match as far as the turn that this tab shows. That's the latest, unless the player is looking
// back. `turn`, `record`, `history` and `position` are latest.stet's, as they were then.
import ../bookmark { Bookmark }
import ../rules/history { replay }
import ../rules/undo { last_turn_by_person }
import ./latest

// The turn that the player went back to. Without one, the tab follows the match.
var went_back_to: Bookmark? = none

// The last turn that had been taken while the player was using the timeline.
var old_news_until: Bookmark? = none

pub live turn = match @went_back_to?.turn_in(latest.record) {
  some(marked) => min(marked, latest.turn)
  none => latest.turn
}

pub live is_looking_back = @turn < latest.turn

pub live record = latest.record.cut(@turn).without_original()

pub live history = if @is_looking_back {
  replay(@record.world, @record.choices)
} else {
  latest.history
}

pub live position = @history.position

// This holds at an earlier turn too, where the player can have a hint but can't take the turn.
pub live mover_is_person =
  not @position.is_over() and @position.mover() != latest.record.pages_side()

pub live can_take_turn = @mover_is_person and not @is_looking_back

pub live players_last_turn = last_turn_by_person(@position.turn, latest.record.pages_side())

// The player's last turn, and any that the page has taken since.
pub live recent_reports = @history.reports[(@players_last_turn else 0)..]

// This many turns are old news, and bring up no title card or ending.
pub live old_turns = if @is_looking_back {
  latest.turn
} else {
  @old_news_until?.turns_left_in(latest.record) else 0
}

pub fn move_to(turn: Size) {
  @went_back_to = if turn < latest.turn { Bookmark(latest.record, turn) } else { none }
  @old_news_until = Bookmark(latest.record, latest.turn)
}

// Turns that have gone are forgotten, so that they count as new if they're played again.
task follow_match {
  restart on latest.record

  if not @is_looking_back { @went_back_to = none }
  @old_news_until = Bookmark(latest.record, @old_turns)
}
