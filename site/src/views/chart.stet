// How many each side had alive at every turn. A slider lies over it, for the pointer and the keys.
import browser
import ../rules/board { Side }
import ../rules/calendar { turns_per_age }
import ../state/controls
import ../state/latest
import ../state/shown

pub const slider_id = "shown-turn"

pub view Chart() {
  live ages = max(1, latest.turn.ceil_div(turns_per_age))
  live span = @ages * turns_per_age
  live most =
    Side.all.flat_map(side => latest.history.head_counts(side)).max() else panic("no turns")

  <div class="chart">
    <p class="scale" aria-hidden="true"><span>"{@most}"</span><span>"0"</span></p>
    // The turns that are still to come lead to the latest.
    <div
      class="plot"
      role="presentation"
      on.click={if event.target_is_self { controls.go_to(latest.turn) }}
    >
      for index in 0..@ages {
        <span class="stretch era-{index}">{latest.position.calendar[index].name}</span>
      }
      <svg viewBox="0 -{@most} {@span} {@most}" preserveAspectRatio="none" aria-hidden="true">
        for side in Side.all { <polyline class={side.name} points={points(side)}/> }
        for side in Side.all {
          <path
            class="dot {side.name}"
            d="M{shown.turn} -{shown.position.board.head_count(side)}h0"
          />
        }
      </svg>
      <i class="shown" style.left="{percent(shown.turn, @span)}%"></i>
      <Slider span={@span}/>
    </div>
  </div>
}

// A browser has decided whether to scroll by the time that a finger has gone this many pixels.
const tap_radius = 15.0

// An undecided finger has the place where it landed, and any turn that it would pick.
type Finger = away | undecided(x: F64, y: F64, turn: Size?) | dragging | scrolling

// The slider jumps to a finger as soon as it lands, even one that's about to scroll the page. So
// that turn is held back until the finger lifts or goes sideways.
view Slider(span: Int) {
  var finger = Finger.away

  live herds =
    Side.all.map(side => "{side.title} {shown.position.board.head_count(side)}").join(", ")

  fn land(event: TouchEvent?) {
    // A touch can't be canceled if it lands on a page that's still coasting, to stop it.
    @finger = match only_touch(event) {
      some(touch) if event?.cancelable == true => :undecided(touch.client_x, touch.client_y, none)
      else => :scrolling
    }
  }

  fn follow(event: TouchEvent?) {
    touch = only_touch(event) else {
      @finger = :scrolling
      return
    }

    :undecided(x, y, _) = @finger else return
    (across, down) = ((touch.client_x - x).abs(), (touch.client_y - y).abs())
    if max(across, down) > tap_radius {
      @finger = if across > down { :dragging } else { :scrolling }
    }
  }

  fn slide(turn: Size) {
    match @finger {
      :away | :dragging => controls.go_to(turn)
      :undecided(x, y, _) => @finger = :undecided(x, y, turn)
      :scrolling => {}
    }
  }

  fn lift() {
    if @finger is :undecided(_, _, some(turn)) { controls.go_to(turn) }
    @finger = :away
  }

  <input
    type="range"
    id={slider_id}
    aria-label="Shown turn"
    aria-valuetext="Turn {shown.turn}: {@herds}"
    style.width="calc({percent(latest.turn, span)}% + var(--thumb))"
    min="0"
    max={latest.turn}
    value={shown.turn}
    on.input={slide(value)}
    on.touchstart={land(browser.event_of(event.handle)?.as<TouchEvent>())}
    on.touchmove={follow(browser.event_of(event.handle)?.as<TouchEvent>())}
    on.pointercancel={if @finger != :away { @finger = :scrolling }}
    on.touchend={lift()}
    on.touchcancel={@finger = :away}
  />
}

// Two fingers are for scrolling or zooming, even if one of them is off the chart.
fn only_touch(event: TouchEvent?) -> Touch? {
  [touch] = (try event).touches else return none
  touch
}

fn points(side: Side) -> Text {
  counts = latest.history.head_counts(side)
  List.filled_by(counts.size, turn => "{turn},{-counts[turn]}").join(" ")
}

fn percent(turn: Int, span: Int) -> F64 { 100.0 * F64(turn) / F64(span) }
