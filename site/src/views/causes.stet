// The signs for the ways to die, which are the same on the calendar, the board and the trees.
import icons { Icon }
import ../rules/extinction { Cause }

fn drawing(cause: Cause) -> icons.Drawing {
  match cause {
    :taken => icons.skull
    :drowned => icons.droplet
    :frozen => icons.snowflake
    :starved => icons.bone
  }
}

pub view CauseIcon(cause: Cause) {
  <span class={cause.name}><Icon name={drawing(cause)}/></span>
}

// The sign on a disc, for use inside an <svg>.
pub view CauseBadge(cause: Cause, x: Int, y: Int) {
  <g class="cause {cause.name}" transform="translate({x} {y})">
    <circle r="13"/>
    <g class="glyph" transform="scale(0.7) translate(-12 -12)"><Icon name={drawing(cause)}/></g>
  </g>
}
