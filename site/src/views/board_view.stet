// The board is a picture, with a grid of clear buttons laid over it. The animals stand on top of
// those, so that no mark on a square can hide a size. All three layers take their places from
// art/measures.stet. If one had a frame of its own, the buttons would slip off their squares.
import ../art/measures { center_of, frame, grid_width, left_margin, left_of, top_of }
import ../rules/board { Board }
import ../rules/land { squares }
import ../rules/history { Report }
import ../state/forecast
import ./aftermath { Ghosts, TitleCard, Tracks }
import ./pieces { Piece }
import ./square_buttons { SquareButtons }
import ./terrain { Terrain, motif }

pub view BoardView(board: Board, recent: [Report], old_turns: Int) {
  // The end of an age stays on the board through the page's reply, which soon follows Rust's turn.
  live news = recent.filter(it => it.extinction is not none or it.turn == recent.last()?.turn)

  <div class="board">
    <svg viewBox={frame} aria-hidden="true">
      <pattern id="tide" width="25" height="14" patternUnits="userSpaceOnUse">
        <path class="ripple" d="M0 7q6.25-6 12.5 0t12.5 0"/>
      </pattern>
      for square in squares key square.index() {
        <path
          class="wave"
          d={motif(:sea)}
          transform="translate({left_of(square)} {top_of(square)})"
        />
      }
      <Terrain
        land={board.land}
        waterline={board.waterline}
        next_flood={forecast.age?.flood else :sea}
      />
      <Graticule/>
      if recent.last() is some(report) { <Tracks report={report}/> }
      for report in @news { <Ghosts report={report}/> }
    </svg>
    <SquareButtons/>
    <svg class="animals" viewBox={frame} aria-hidden="true">
      for animal in board.animals {
        <Piece animal={animal} doom={forecast.doom_of(animal)?.cause}/>
      }
    </svg>
    for report in @news {
      if report.turn > old_turns and report.extinction is some(extinction) {
        <TitleCard extinction={extinction}/>
      }
    }
  </div>
}

// The letters stand this far below the grid, and the numbers this far inside the frame. A number's
// baseline is a little below the middle of its row.
const letters_drop = 30
const numbers_inset = 11
const baseline_drop = 5

// The lines between the squares, and the letters and numbers that name them.
view Graticule() {
  for square in squares.filter(it => it.column == it.row) key square.index() {
    (edge, (x, y), name) = (left_of(square), center_of(square), square.name())
    if edge > 0 {
      <path class="line" d="M{edge} 0V{grid_width}M0 {edge}H{grid_width}"/>
    }
    <text x={x} y={grid_width + letters_drop}>{name[..1]}</text>
    <text x={numbers_inset - left_margin} y={y + baseline_drop}>{name[1..]}</text>
  }
}
