// The controls that move through the match.
import icons { Icon }
import ../state/controls
import ../state/latest
import ../state/selection
import ../state/shown
import ../state/trial
import ./chart { Chart, slider_id }
import ./square_buttons { square_id }

pub view Timeline() {
  live turn = shown.turn
  live last = latest.turn

  <section class="panel timeline" class.past={shown.is_looking_back} aria-label="Timeline">
    <div class="controls">
      <Step icon={icons.chevron_first} label="First" to={0}/>
      <Step icon={icons.chevron_left} label="Back" to={max(0, @turn - 1)}/>
      <Step icon={icons.chevron_right} label="Forward" to={min(@last, @turn + 1)}/>
      <Step icon={icons.chevron_last} label="Latest" to={@last}/>
      <button class="small primary" disabled={not shown.is_looking_back} on.click={try_from_here()}>
        "Try from here"
      </button>
    </div>
    <Chart/>
  </section>
}

// On a phone, a picked animal's card pushes the timeline down, so the focus then goes to the board.
fn try_from_here() {
  trial.begin_from_shown_turn()
  Window.focus(if selection.animal is some(animal) { square_id(animal.square) } else { slider_id })
}

view Step(icon: icons.Drawing, label: Str, to: Size) {
  // A button that disables itself hands the focus on, so that the keys still work.
  fn step() {
    if to == 0 or to == latest.turn { Window.focus(slider_id) }
    controls.go_to(to)
  }

  <button class="small ghost" aria-label={label} disabled={to == shown.turn} on.click={step()}>
    <Icon name={icon}/><span class="wide-only">{label}</span>
  </button>
}
