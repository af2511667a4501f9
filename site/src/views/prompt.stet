// The line above the board, which says what to do next.
import ../state/controls
import ../state/forecast
import ../state/latest
import ../state/reply
import ../state/selection
import ../state/shown
import ../state/trial
import ../words { species, verdict }
import ./as_before { AsBefore }

pub view Prompt() {
  live side = if shown.position.is_over() {
    shown.position.leader() else :indigo
  } else {
    shown.position.mover()
  }

  <div
    class="prompt {@side.name}"
    class.in-trial={trial.is_on}
    class.thinking={reply.is_due and not shown.is_looking_back}
  >
    <p role="status">
      if shown.is_looking_back {
        <span>"Looking back: turn {shown.turn} of {latest.turn}."</span>
        <small>{advice() else "{@side.title} was to play."}</small>
      } else {
        {instruction()}
      }
    </p>
    if trial.is_on { <AsBefore/> }
    <button
      class="small"
      disabled={not shown.mover_is_person}
      aria-busy={selection.hint.running}
      on.click={selection.hint()}
    >
      "Hint"
    </button>
    <button class="small" disabled={not shown.can_take_turn} on.click={controls.take_turn(none)}>
      "Wait"
    </button>
  </div>
}

// The hint or the preview that the player has asked for.
fn advice() -> Text? {
  if selection.is_told_to_wait { return "Hint: it's best to wait." }
  if selection.hinted is some(square) {
    verb = if selection.mutation is none { "move to" } else { "hatch this child on" }
    return "Hint: {verb} {square.name()}."
  }

  index = try forecast.previewed
  "Looking ahead to the end of the {shown.position.calendar[index].name}."
}

fn instruction() -> Text {
  if shown.position.is_over() { return verdict(shown.position) }
  if reply.is_due { return "{shown.position.mover().title} is thinking…" }
  if advice() is some(text) { return text }
  if selection.animal is some(animal) and selection.can_play_animal {
    if selection.mutation is not none { return "Pick an egg on the board to hatch it." }
    if shown.position.eggs(animal.side) == 0 { return "Move your {species(animal.body)}." }
    return "Move your {species(animal.body)}, or choose a child to hatch."
  }

  "{shown.position.mover().title} to play. Pick one of your animals."
}
