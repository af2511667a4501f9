// How many each side had alive at every turn. A slider lies over it, for the pointer and the keys.
import ../game
import ../rules/board { Side }
import ../rules/calendar { turns_per_age }
import ../selection

pub const slider_id = "shown-turn"

pub view Chart() {
  live ages = max(1, game.latest.turn.ceil_div(turns_per_age))
  live span = @ages * turns_per_age
  live most =
    Side.all.flat_map(side => game.whole_story.head_counts(side)).max() else panic("no turns")
  live herds = Side.all.map(side => "{side.title} {game.now.board.head_count(side)}").join(", ")

  <div class="chart">
    <p class="scale" aria-hidden="true"><span>"{@most}"</span><span>"0"</span></p>
    // The turns that are still to come lead to the latest.
    <div class="plot" on.click={if event.target_is_self { selection.go_to(game.latest.turn) }}>
      for index in 0..@ages {
        <span class="stretch era-{index}">{game.latest.calendar[index].name}</span>
      }
      <svg viewBox="0 -{@most} {@span} {@most}" preserveAspectRatio="none" aria-hidden="true">
        for side in Side.all { <polyline class={side.name} points={points(side)}/> }
        for side in Side.all {
          <path class="dot {side.name}" d="M{game.now.turn} -{game.now.board.head_count(side)}h0"/>
        }
      </svg>
      <i class="shown" style.left="{percent(game.now.turn, @span)}%"></i>
      <input
        type="range"
        id={slider_id}
        aria-label="Shown turn"
        aria-valuetext="Turn {game.now.turn}: {@herds}"
        style.width="calc({percent(game.latest.turn, @span)}% + var(--thumb))"
        min="0"
        max={game.latest.turn}
        value={game.now.turn}
        on.input={selection.go_to(value)}
      />
    </div>
  </div>
}

fn points(side: Side) -> Text {
  counts = game.whole_story.head_counts(side)
  List.filled_by(counts.size, turn => "{turn},{-counts[turn]}").join(" ")
}

fn percent(turn: Int, span: Int) -> F64 { 100.0 * F64(turn) / F64(span) }
