// The mark of a trial, and the way out of it.
import ../game
import ../selection
import ./chart { slider_id }

pub view TrialBar() {
  <div class="trial" role="group" aria-label="This trial">
    <TrialMark/>
    <button class="small" on.click={go_back()}>"Back to the original"</button>
  </div>
}

pub view TrialMark() {
  <strong>"Trial"</strong>
}

fn go_back() {
  game.back_to_original()
  selection.clear()
  Window.focus(slider_id)
}
