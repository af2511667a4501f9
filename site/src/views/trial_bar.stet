// The mark of a trial, and the two ways out of it.
import widgets/dialog
import ../record { Record }
import ../state/game
import ../state/latest
import ../state/selection
import ./chart { slider_id }

// The trial as it stood when the player was asked whether to keep it.
var in_question: Record? = none

pub action ask_to_keep() {
  skip if running

  // The trial is saved as it stands, so a tab that has fallen behind catches up and asks nothing.
  if not latest.save_or_catch_up(latest.record) { return }
  @in_question = latest.record
  is_sure = await dialog.confirm(
    "Keep this line?",
    detail: "The trial becomes the match, and the original is gone for good.",
    accept: "Drop the original",
    is_destructive: true,
  )
  if not is_sure { return }
  game.keep_trial()
  Window.focus(slider_id)
}

// The trial may go on while the player decides, but a yes mustn't count for a different one.
task withdraw_question {
  restart on latest.record

  trial = @in_question else return
  if latest.record.original != trial.original or not latest.record.begins_with(trial) {
    ask_to_keep.stop()
  }
}

pub view TrialBar() {
  <div class="trial" role="group" aria-label="This trial">
    <TrialMark/>
    <button class="small" on.click={go_back()}>"Back to the original"</button>
    <button class="small" on.click={ask_to_keep()}>"Keep this line"</button>
  </div>
}

pub view TrialMark() {
  <strong>"Trial"</strong>
}

fn go_back() {
  game.back_to_original()
  selection.clear()
  Window.focus(slider_id)
}
