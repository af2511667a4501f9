import ./body { Plumage }
import ./helpers { animal, at, board_of, names }
import ./worlds { World }

// Where the first of these animals can go.
fn moves(animals: [Animal]) -> Text { names(board_of(animals).destinations(animals[0])) }

test "a founder steps one square, and keeps out of the water" {
  expect moves([animal(:indigo, "d4", 4)]) == "c3 c4 c5 d3 e3 e4 e5"
  expect moves([animal(:indigo, "g1", 4)]) == "f1 f2 g2"
}

test "only a smaller enemy can be taken" {
  hunter = animal(:indigo, "g1", 4)
  enemies = [animal(:rust, "f1", 3), animal(:rust, "f2", 4), animal(:rust, "g2", 5)]
  expect moves([hunter] + enemies) == "f1"
  expect moves([hunter, animal(:indigo, "f1", 3)]) == "f2 g2"
}

test "a long stride runs straight, until water or an animal stops it" {
  runner = animal(:indigo, "g2", 4, :feathers, stride: 3)
  expect moves([runner, animal(:rust, "g4", 1), animal(:indigo, "f2", 1)]) == "e4 f1 f3 g1 g3 g4"
  expect not moves([animal(:indigo, "d4", 4, :feathers, stride: 3)]).contains("d6")
}

test "flooded land stops a walker as the sea does, and wings cross it" {
  // In Tethys, the way from the peaks of b5 to the plains of e2 crosses the marsh of d3.
  island = World.tethys.opening().board
  flooded = Board { ..island, waterline: :marsh }
  body = Body { size: 2, stride: 3, plumage: each(Plumage.all) }
  expect island.can_move(body, :indigo, at("b5"), at("e2"))
  expect flooded.can_move(body, :indigo, at("b5"), at("e2")) == (body.plumage is :gliding | :flight)
}

test "a glider gains a square and crosses water, but not animals" {
  glider = animal(:indigo, "d4", 3, :gliding)
  expect moves([glider, animal(:rust, "e4", 4)]) == "b2 b4 b6 c3 c4 c5 d2 d3 d6 e3 e5 f2 f6"
}

test "a flier also crosses animals, and settles on water" {
  flier = animal(:indigo, "d4", 2, :flight)
  expect moves([flier, animal(:rust, "e4", 4)]) == "b2 b4 b6 c3 c4 c5 d2 d3 d5 d6 e3 e5 f2 f4 f6"
}

test "a flier on the water is safe from all but a bigger flier" {
  swimmer = animal(:rust, "d5", 1, :flight)
  expect not moves([animal(:indigo, "d4", 3, :gliding), swimmer]).contains("d5")
  expect moves([animal(:indigo, "d4", 2, :flight), swimmer]).contains("d5")
}

test "a nest is a dry, empty square beside the parent" {
  board = board_of([animal(:indigo, "b1", 4), animal(:rust, "c1", 1)])
  expect names(board.nests(at("b1"))) == "b2 c2"
  expect names(Board { ..board, waterline: :marsh }.nests(at("b1"))) == "c2"
}
