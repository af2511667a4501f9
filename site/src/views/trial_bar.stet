// The mark of a trial, and the two ways out of it.
import ../state/controls
import ../state/trial
import ./chart { slider_id }

pub view TrialBar() {
  <div class="trial" role="group" aria-label="This trial">
    <TrialMark/>
    <button class="small" on.click={go_back()}>"Back to the original"</button>
    <button class="small" on.click={trial.ask_to_keep(then_focus: slider_id)}>
      "Keep this line"
    </button>
  </div>
}

pub view TrialMark() {
  <strong>"Trial"</strong>
}

fn go_back() {
  controls.back_to_original()
  Window.focus(slider_id)
}
