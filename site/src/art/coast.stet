// Traces the contours of a map, so that a grid of squares looks like an island.
import random
import ../rules/land { Ground, Land, squares }
import ./measures { left_of, square_width, top_of }
import ./shapes { Point, smooth_loop }

// One side of a square, with the high ground on its right.
type Edge { from: Point, to: Point, heading: F64 }

// The path data for the outline of all ground that's at least this high.
pub fn contour(land: Land, level: Ground) -> Text {
  var edges = borders(land, level), path = ""
  var rng = random.new(Int(level))

  // Higher ground is set further in, so that a cliff shows each layer beneath it.
  inset = F64(Int(level)) * 3.5 - 10.0
  while edges.pop() is some(first) {
    var points = List<Point>()
    for edge in take_loop(edit edges, first) {
      for along in [0.18, 0.5, 0.82] {
        wobble = rng.float() * 6.0 - 3.0
        points.push(edge.from.toward(edge.to, along).ahead(edge.heading + 90.0, inset + wobble))
      }
    }

    path.add(smooth_loop(points))
  }

  path
}

// The sides of squares at which ground of this height meets lower ground, or the board ends.
fn borders(land: Land, level: Ground) -> List<Edge> {
  high = squares.filter(square => not level.is_above(land.ground(square)))
  var edges = List<Edge>()
  for square in high {
    corners = [(0, 0), (1, 0), (1, 1), (0, 1)].map(((x, y)) => {
      Point(F64(left_of(square) + x * square_width), F64(top_of(square) + y * square_width))
    })

    for side, (across, up) in [(0, 1), (1, 0), (0, -1), (-1, 0)] {
      if square.offset(across, up) is some(neighbor) and high.has(neighbor) { continue }
      edges.push(Edge { from: corners[side], to: corners[(side + 1) % 4], heading: F64(side * 90) })
    }
  }

  edges
}

fn take_loop(edit edges: List<Edge>, first: Edge) -> List<Edge> {
  var chain: List<Edge> = [first], end = first.to
  while edges.find_where(edge => edge.from == end) is some(index) {
    end = edges[index].to
    chain.push(edges.remove(index))
  }

  chain
}
