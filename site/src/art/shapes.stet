// Points, and the SVG path data of a few simple shapes. All of them run clockwise, so that they can
// overlap in one path without cutting holes in each other.
import math { tau }

pub data Point { x: F64, y: F64 }

pub fn Point.new(x: F64, y: F64) -> Point { Point { x, y } }

pub fn mix(from: F64, to: F64, amount: F64) -> F64 { from + (to - from) * amount }

pub fn Point.toward(self, other: Point, amount: F64) -> Point {
  Point(mix(@x, other.x, amount), mix(@y, other.y, amount))
}

// 0 degrees is to the right, and 90 is down.
pub fn Point.ahead(self, degrees: F64, distance: F64) -> Point {
  angle = degrees * tau / 360.0
  Point(@x + angle.cos() * distance, @y + angle.sin() * distance)
}

pub fn Point.text(self) -> Text { "{@x.to_fixed(1)} {@y.to_fixed(1)}" }

// A closed curve through every point, as a Catmull-Rom spline.
pub fn smooth_loop(points: [Point]) -> Text {
  var path = "M{points[0].text()}"
  for index, from in points {
    before = points[(index + points.size - 1) % points.size]
    to = points[(index + 1) % points.size]
    beyond = points[(index + 2) % points.size]
    leaving = Point(from.x + (to.x - before.x) / 7.0, from.y + (to.y - before.y) / 7.0)
    arriving = Point(to.x - (beyond.x - from.x) / 7.0, to.y - (beyond.y - from.y) / 7.0)
    path.add("C{leaving.text()} {arriving.text()} {to.text()}")
  }

  path + "Z"
}

// A bone with round ends, which tapers from one radius to the other.
pub fn limb(from: Point, from_radius: F64, to: Point, to_radius: F64) -> Text {
  heading = (to.y - from.y).atan2(to.x - from.x) * 360.0 / tau
  "M{round_end(to, heading, to_radius)}L{round_end(from, heading + 180.0, from_radius)}Z"
}

// SVG enlarges an arc that's too small to join its ends, which makes this one a half circle.
fn round_end(center: Point, heading: F64, radius: F64) -> Text {
  left = center.ahead(heading - 90.0, radius)
  right = center.ahead(heading + 90.0, radius)
  "{left.text()}A.1 .1 0 0 1 {right.text()}"
}

// A pointed leaf, which serves as a feather, a claw or a spine.
pub fn blade(root: Point, degrees: F64, length: F64, width: F64) -> Text {
  if length <= 0.0 { return "" }
  middle = root.ahead(degrees, length * 0.55)
  left = middle.ahead(degrees - 90.0, min(width, length))
  right = middle.ahead(degrees + 90.0, min(width, length))
  "M{root.text()}Q{left.text()} {root.ahead(degrees, length).text()}Q{right.text()} {root.text()}Z"
}
