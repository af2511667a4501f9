// The clear buttons over the board. Tab stops at one of them, and the arrow keys reach the rest.
import ../art/measures { frame_width, grid_width, left_margin, top_margin }
import ../rules/board { Board }
import ../rules/land { Square, board_width, squares }
import ../state/controls
import ../state/forecast
import ../state/selection
import ../state/shown
import ../words { full_name, traits }

pub view SquareButtons() {
  var cursor = Square { column: 3, row: 0 }

  fn step(across: Int, up: Int) {
    next = @cursor.offset(across, up) else return
    Window.focus(square_id(next))
  }

  <div
    class="squares"
    class.nesting={selection.mutation is not none}
    style.top="calc(100% * {top_margin} / {frame_width})"
    style.left="calc(100% * {left_margin} / {frame_width})"
    style.width="calc(100% * {grid_width} / {frame_width})"
    style.height="calc(100% * {grid_width} / {frame_width})"
    style.--columns={board_width}
    role="group"
    aria-label="Board"
    on.keydown.left.prevent={step(-1, 0)}
    on.keydown.right.prevent={step(1, 0)}
    on.keydown.up.prevent={step(0, 1)}
    on.keydown.down.prevent={step(0, -1)}
  >
    for square in squares key square.index() {
      is_target = selection.targets.has(square)
      <button
        id={square_id(square)}
        class="plain"
        class.target={is_target and selection.can_play_animal}
        class.in-reach={is_target and not selection.can_play_animal}
        class.risky={selection.is_risky(square)}
        class.hinted={selection.hinted == square}
        class.occupied={shown.position.board.animal_at(square) is not none}
        data-square={square.name()}
        tabindex={if square == @cursor { 0 } else { -1 }}
        aria-label="{offer(square)}{describe(shown.position.board, square)}{warning(square)}"
        aria-pressed={selection.animal?.square == square}
        on.focus={@cursor = square}
        on.click={controls.press_square(square)}
      ></button>
    }
  </div>
}

pub fn square_id(square: Square) -> HtmlName { "square-{square.index()}" }

fn offer(square: Square) -> Str {
  if not (selection.can_play_animal and selection.targets.has(square)) { return "" }
  if selection.mutation is none { "Move to " } else { "Hatch on " }
}

fn warning(square: Square) -> Text {
  if selection.is_risky(square) { return ", in reach of an enemy" }
  animal = shown.position.board.animal_at(square) else return ""
  doom = forecast.doom_of(animal) else return ""
  ", would be {doom.cause.name}"
}

fn describe(board: Board, square: Square) -> Text {
  ground = if board.is_dry(square) { board.land.ground(square).name } else { "water" }
  animal = board.animal_at(square) else return "{square.name()}, {ground}"
  "{square.name()}, {ground}: {full_name(animal)}, {traits(animal.body)}"
}
