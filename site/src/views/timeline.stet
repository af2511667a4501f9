// The controls that move through the match.
import icons { Icon }
import ../game
import ../selection

pub view Timeline() {
  live turn = game.now.turn
  live last = game.latest.turn

  <section class="panel timeline" aria-label="Timeline">
    <div class="controls">
      <Step icon={icons.chevron_first} label="First" to={0}/>
      <Step icon={icons.chevron_left} label="Back" to={max(0, @turn - 1)}/>
      <Step icon={icons.chevron_right} label="Forward" to={min(@last, @turn + 1)}/>
      <Step icon={icons.chevron_last} label="Latest" to={@last}/>
    </div>
  </section>
}

view Step(icon: icons.Drawing, label: Str, to: Size) {
  <button
    class="small ghost"
    aria-label={label}
    disabled={to == game.now.turn}
    on.click={selection.go_to(to)}
  >
    <Icon name={icon}/><span class="wide-only">{label}</span>
  </button>
}
