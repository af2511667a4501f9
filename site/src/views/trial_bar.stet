// The mark of a trial, and the two ways out of it.
import widgets/dialog
import ../game
import ../record { Record }
import ../selection
import ./chart { slider_id }

// The trial as it stood when the player was asked whether to keep it.
var in_question: Record? = none

pub action ask_to_keep() {
  skip if running

  if not game.was_up_to_date() { return }
  @in_question = game.record
  is_sure = await dialog.confirm(
    "Keep this line?",
    detail: "The trial becomes the match, and the original is gone for good.",
    accept: "Drop the original",
    is_destructive: true,
  )
  if not is_sure { return }
  game.keep_trial()
  Window.focus(slider_id)
}

// The trial may go on while the player decides, but a yes mustn't count for a different one.
task withdraw_question {
  restart on game.record

  trial = @in_question else return
  if game.record.original != trial.original or not game.record.begins_with(trial) {
    ask_to_keep.stop()
  }
}

pub view TrialBar() {
  <div class="trial" role="group" aria-label="This trial">
    <TrialMark/>
    <button class="small" on.click={go_back()}>"Back to the original"</button>
    <button class="small" on.click={ask_to_keep()}>"Keep this line"</button>
  </div>
}

pub view TrialMark() {
  <strong>"Trial"</strong>
}

fn go_back() {
  game.back_to_original()
  selection.clear()
  Window.focus(slider_id)
}
