// Trying another line: beginning a trial, repeating its original's turns, and the two ways out.
import widgets/dialog
import ../record { Record }
import ./latest
import ./shown

pub live is_on = latest.record.original is not none

// What the original did with the turn that the player has now.
pub live original_report = if shown.can_take_turn {
  latest.record.original_report(latest.turn)
} else {
  none
}

live repeated = if shown.is_looking_back { none } else { latest.record.as_before() }
pub live can_repeat = @repeated is not none

// The trial as it stood when the player was asked whether to keep it.
var in_question: Record? = none

pub live is_asking_to_keep = ask_to_keep.running

pub fn begin_from_shown_turn() {
  if shown.is_looking_back {
    _ = latest.save_or_catch_up(latest.record.tried_from(shown.turn))
  }
}

pub fn repeat_original() {
  if @repeated is some(next) { _ = latest.save_or_catch_up(next) }
}

pub fn back_to_original() {
  turn = latest.record.original?.tried_from else return
  if latest.save_or_catch_up(latest.record.without_trial()) { shown.move_to(turn) }
}

// A yes takes away the button that was pressed, so the focus then goes to the element with this id.
pub action ask_to_keep(then_focus: HtmlName) {
  skip if running

  // The trial is saved as it stands, so a tab that has fallen behind catches up and asks nothing.
  if not latest.save_or_catch_up(latest.record) { return }
  @in_question = latest.record
  is_sure = await dialog.confirm(
    "Keep this line?",
    detail: "The trial becomes the match, and the original is gone for good.",
    accept: "Drop the original",
    is_destructive: true,
  )
  if not is_sure { return }
  drop_original()
  Window.focus(then_focus)
}

// It's public for the claim in app.stet, which says that this is only called after a yes.
pub fn drop_original() {
  _ = latest.save_or_catch_up(latest.record.without_original())
}

// The trial may go on while the player decides, but a yes mustn't count for a different one.
task withdraw_question {
  restart on latest.record

  asked = @in_question else return
  if latest.record.original != asked.original or not latest.record.begins_with(asked) {
    ask_to_keep.stop()
  }
}
