// What the original did with this turn of a trial, and the button that does it again.
import page
import ../state/controls
import ../state/reply
import ../state/trial
import ../words { tell }

pub view AsBefore() {
  if trial.original_report is some(report) {
    <small id="originally">"Originally: {tell(report)}"</small>
  }
  <button
    id="as-before"
    class="small"
    disabled={not trial.can_repeat}
    aria-describedby={if trial.can_repeat { "originally" } else { none }}
    on.click={repeat(is_by_key: event.click_count == 0)}
  >
    "As before"
  </button>
}

action repeat(is_by_key: Bool) {
  restart if running

  controls.repeat_original()

  // The page's turn disables the button, which loses the focus. It gets that back for the next
  // press, unless the player has gone elsewhere.
  if not (is_by_key and reply.is_due) { return }
  await until not reply.is_due
  if trial.can_repeat and page.rect(":focus") is none { Window.focus("as-before") }
}
