// What the original did with this turn of a trial, and the button that does it again.
import ../game
import ../selection
import ./chronicle { tell }

pub view AsBefore() {
  if game.original_report is some(report) {
    <small id="originally">"Originally: {tell(report)}"</small>
  }
  <button
    class="small"
    disabled={not game.can_repeat}
    aria-describedby={if game.can_repeat { "originally" } else { none }}
    on.click={repeat()}
  >
    "As before"
  </button>
}

fn repeat() {
  game.repeat_original()
  selection.clear()
}
