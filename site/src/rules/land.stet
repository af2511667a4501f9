// The squares of the board, and how high each one stands.
import json { Json }

pub const board_width = 7

pub type Coordinate = Int where 0 <= it < board_width

// Row 0 is at the bottom of the board, as in chess.
pub data Square { column: Coordinate, row: Coordinate }
pub Square is Json

// Every square in reading order, from the top left corner.
pub const squares: List<Square> = List.filled_by(board_width * board_width, index => {
  Square { column: index % board_width, row: board_width - 1 - index / board_width }
})

// Its place in `squares`.
pub fn Square.index(self) -> Int {
  claim squares.get(result) == self

  prove every index, square in squares { square.column == index % board_width }
  (board_width - 1 - @row) * board_width + @column
}

pub proof fn every_square_is_listed() {
  claim every square: Square { squares.has(square) }
}

pub fn Square.name(self) -> Text { "{"abcdefg"[@column..@column + 1]}{@row + 1}" }

// A diagonal step counts as one.
pub fn Square.distance(self, other: Square) -> Int {
  max((@column - other.column).abs(), (@row - other.row).abs())
}

pub fn Square.offset(self, columns: Int, rows: Int) -> Square? {
  Square { column: try Coordinate.of(@column + columns), row: try Coordinate.of(@row + rows) }
}

// The same square, as seen from the other side of the board.
pub fn Square.opposite(self) -> Square {
  Square { column: board_width - 1 - @column, row: board_width - 1 - @row }
}

// The kinds of ground, from the lowest to the highest.
pub table Ground | symbol: Str {
  sea            | "~"
  marsh          | "."
  plains         | "-"
  hills          | "n"
  peaks          | "A"
}

pub fn Ground.is_above(self, other: Ground) -> Bool { Int(self) > Int(other) }

pub type Land { grounds: List<Ground> } where grounds.size == board_width * board_width

// Reads a map that's drawn with the symbols of Ground, with spaces between them.
pub fn Land.new(drawing: Str) -> Land {
  grounds = drawing.words().list().map(symbol => {
    Ground.all.first_where(ground => ground.symbol == symbol) else panic("not a map symbol")
  })

  Land { grounds }
}

pub fn Land.ground(self, square: Square) -> Ground { @grounds[square.index()] }
