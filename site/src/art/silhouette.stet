// Draws any body from its traits, facing right, in a box 100 wide and 100 high.
import ../rules/body { Body }
import ./shapes { Point, blade, limb, mix, smooth_loop }

pub const ground_level = 90.0

// A body whose traits may be part way between two steps, so that one can melt into the next.
pub data Form { size: F64, stride: F64, plumage: F64 }

pub fn Form.new(body: Body) -> Form {
  Form { size: F64(body.size), stride: F64(body.stride), plumage: F64(Int(body.plumage)) }
}

pub fn Form.toward(self, other: Form, amount: F64) -> Form {
  Form {
    size: mix(@size, other.size, amount),
    stride: mix(@stride, other.stride, amount),
    plumage: mix(@plumage, other.plumage, amount),
  }
}

// The layers are path data, from the back to the front.
pub data Silhouette {
  far_limbs: Text,
  plumes: Text,
  body: Text,
  wing: Text,
  eye: Point,
  scale: F64,
}

pub fn Form.silhouette(self) -> Silhouette {
  outline = @outline()
  shoulder = outline[back].toward(outline[chest], 0.45)
  Silhouette {
    far_limbs: @leg(-1.0) + @wing(shoulder.ahead(-30.0, 5.0), 24.0, ramp(@plumage, 2.0, 3.0) * 0.9),
    plumes: @tail_plumes(outline) + @crest(outline[crown]),
    body: smooth_loop(outline) + @leg(1.0) + @spines(outline) + @arm(outline[chest]),
    wing: @arm_plumes(outline[chest]) + @wing(shoulder, 0.0, ramp(@plumage, 1.0, 2.0)),
    eye: outline[crown].toward(outline[mouth], 0.42),
    scale: 0.5 + 0.11 * @size,
  }
}

// Three outlines of the trunk, whose points match one for one. Each starts at the tip of the tail,
// and goes along the back, round the head and home under the belly.
const brute = [
  (1, 48), (12, 47), (25, 41), (40, 33), (54, 31), (63, 26), (69, 17), (78, 13), (86, 15), (96, 18),
  (98, 25), (83, 27), (95, 32), (88, 35), (78, 35), (74, 43), (68, 55), (56, 63), (42, 61),
  (27, 55), (12, 53),
]

const runner = [
  (3, 38), (14, 42), (27, 43), (41, 40), (54, 40), (63, 36), (67, 22), (75, 15), (83, 16), (91, 19),
  (95, 23), (82, 24), (93, 26), (86, 28), (77, 28), (74, 39), (68, 53), (56, 59), (42, 56),
  (28, 50), (14, 46),
]

const bird = [
  (22, 57), (27, 53), (34, 50), (43, 46), (54, 42), (64, 38), (69, 28), (76, 23), (83, 25),
  (87, 28), (98, 32), (87, 32), (95, 33), (86, 35), (81, 38), (78, 47), (71, 58), (58, 65),
  (45, 64), (35, 61), (27, 59),
]

// Places in those outlines.
const back = 4
const crown = 7
const mouth = 11
const chest = 16

// Rises from 0 to 1 as the value goes from `low` to `high`.
fn ramp(value: F64, low: F64, high: F64) -> F64 { ((value - low) / (high - low)).clamp(0.0, 1.0) }

fn point_of(pair: (Int, Int)) -> Point { Point(F64(pair.0), F64(pair.1)) }

fn Form.bulk(self) -> F64 { ramp(@size, 1.8, 5.0) * 1.2 }

// A longer stride holds the trunk higher.
fn Form.lift(self) -> F64 { (@stride - 1.0) * 4.0 - 2.0 }

fn Form.outline(self) -> List<Point> {
  List.filled_by(brute.size, index => {
    dinosaur = point_of(runner[index]).toward(point_of(brute[index]), @bulk())
    dinosaur.toward(point_of(bird[index]), ramp(@plumage, 1.2, 3.0)).ahead(-90.0, @lift())
  })
}

// `lead` is 1 for the leg in front and -1 for the one behind. A longer stride swings them apart.
fn Form.leg(self, lead: F64) -> Text {
  girth = mix(0.8, 1.3, @bulk()) * mix(1.0, 0.7, ramp(@plumage, 1.5, 3.0))
  swing = lead * (@stride * 8.0 - 1.0)
  hip = Point(48.0, 52.0 - @lift())
  knee = Point(53.0 + swing * 0.5, 66.0 - @lift())
  ankle = Point(43.0 + swing * 0.95, 78.0 - @lift() * 0.7)
  heel = Point(47.0 + swing, ground_level - 2.0)
  bones = [
    limb(hip, 9.0 * girth, knee, 4.5 * girth),
    limb(knee, 4.2 * girth, ankle, 2.4 * girth),
    limb(ankle, 2.4 * girth, heel, 2.0 * girth),
    limb(heel, 2.0 * girth, heel.ahead(8.0, 11.0), 0.6),
  ]
  bones.join("")
}

fn Form.arm(self, breast: Point) -> Text {
  length = 1.0 - ramp(@plumage, 1.0, 2.0)
  if length == 0.0 { return "" }
  shoulder = breast.ahead(-130.0, 5.0)
  elbow = shoulder.ahead(65.0, 9.0 * length)
  wrist = elbow.ahead(-5.0, 8.0 * length)
  claws = [20.0, 70.0].map(degrees => blade(wrist, degrees, 6.5 * length, 1.7)).join("")
  limb(shoulder, 3.0, elbow, 2.0) + limb(elbow, 2.0, wrist, 1.4) + claws
}

fn Form.arm_plumes(self, breast: Point) -> Text {
  growth = ramp(@plumage, 0.0, 1.0) - ramp(@plumage, 1.0, 2.0)
  fan(5, along => {
    root = Point(breast.x + mix(-5.0, 6.0, along), breast.y + mix(-5.0, 4.0, along))
    blade(root, mix(175.0, 125.0, along), 18.0 * growth, 5.0)
  })
}

fn Form.spines(self, outline: [Point]) -> Text {
  height = 1.0 - ramp(@plumage, 0.0, 1.0)
  var path = ""
  for step in 2..12 {
    root = outline[step / 2].toward(outline[step / 2 + 1], F64(step % 2) / 2.0)
    path.add(blade(root.ahead(65.0, 3.5), -118.0, 7.5 * height, 4.5))
  }

  path
}

fn Form.tail_plumes(self, outline: [Point]) -> Text {
  length = 20.0 * ramp(@plumage, 0.0, 1.0) + 7.0 * ramp(@plumage, 1.0, 3.0)
  root = outline[1].toward(outline[2], 0.4).ahead(90.0, 2.5)
  heading = mix(188.0, 168.0, ramp(@plumage, 1.5, 3.0))
  fan(5, along => blade(root, heading + mix(-32.0, 32.0, along), length, 5.0))
}

fn Form.crest(self, top: Point) -> Text {
  length = 15.0 * ramp(@plumage, 0.0, 1.0)
  fan(3, along => blade(top.ahead(90.0, 4.0), mix(185.0, 240.0, along), length, 3.6))
}

// A glider holds its wing back, and a flier raises it.
fn Form.wing(self, shoulder: Point, tilt: F64, growth: F64) -> Text {
  if growth == 0.0 { return "" }
  power = ramp(@plumage, 2.0, 3.0)
  heading = mix(218.0, 258.0, power) + tilt
  wrist = shoulder.ahead(heading, mix(19.0, 24.0, power) * growth)
  feathers = fan(8, along => {
    root = shoulder.toward(wrist, min(1.0, along * 1.5))
    degrees = mix(172.0 + tilt, heading - mix(14.0, 26.0, power), along * along)
    blade(root, degrees, mix(21.0, mix(30.0, 35.0, power), along) * growth, 6.5)
  })

  limb(shoulder, 4.0 * growth, wrist, 2.2 * growth) + feathers
}

// Draws a row of shapes, and tells each how far along the row it is, from 0 to 1.
fn fan(count: Size, shape: fn(F64) -> Text) -> Text {
  List.filled_by(count, index => shape(F64(index) / F64(count - 1))).join("")
}
