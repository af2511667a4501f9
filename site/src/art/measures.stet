// The board's measures, in the units of its picture. The origin is the top left corner of a7.
import ../rules/land { Square, board_width }

// An animal and a ground's motif are each drawn by hand to fill a square of this width.
pub const square_width = 100
pub const grid_width = board_width * square_width

// The frame is a square that has the grid, and the sea around it with the letters and numbers. The
// picture, the animals and the buttons are all placed by it, so that they lie on one another.
pub const left_margin = 32
pub const top_margin = 28
pub const frame_width = grid_width + 2 * left_margin
pub const frame = "-{left_margin} -{top_margin} {frame_width} {frame_width}"

pub fn left_of(square: Square) -> Int { square.column * square_width }

pub fn top_of(square: Square) -> Int { (board_width - 1 - square.row) * square_width }

pub fn center_of(square: Square) -> (Int, Int) {
  (left_of(square) + square_width / 2, top_of(square) + square_width / 2)
}
