import ./helpers { animal, board_of }
import ./land { Ground }

fn fates(
  animals: [Animal],
  flood: Ground = :sea,
  food: Size = 99,
  has_frost: Bool = false,
) -> Text {
  board = board_of(animals)
  age = Age { name: "Test", flood, food, has_frost }
  board.animals.map(one => fate(board, age, one)?.name else "lives").join(" ")
}

test "a flood drowns all but fliers, up to and including its height" {
  herd = [
    animal(:indigo, "b1", 4),
    animal(:indigo, "d1", 3, :gliding),
    animal(:indigo, "d2", 2, :flight),
    animal(:indigo, "e1", 4),
  ]
  expect fates(herd, flood: :marsh) == "drowned lives lives lives"
  expect fates(herd, flood: :plains) == "drowned drowned lives lives"
}

test "frost kills the scaly" {
  herd = [animal(:indigo, "g1", 1), animal(:indigo, "g2", 4, :feathers)]
  expect fates(herd, has_frost: true) == "frozen lives"
}

test "the biggest starve first, and then the oldest" {
  herd = [animal(:indigo, "g1", 2), animal(:indigo, "g2", 4), animal(:indigo, "g3", 4)]
  expect fates(herd, food: 10) == "lives lives lives"
  expect fates(herd, food: 9) == "lives starved lives"
  expect fates(herd, food: 5) == "lives starved starved"
}

test "an animal that's too big for the age starves, however much food there is" {
  board = board_of([animal(:indigo, "g1", 3), animal(:indigo, "g2", 4)])
  age = Age { name: "Test", flood: :sea, food: 99, largest: 3 }
  expect board.animals.map(one => fate(board, age, one)) == [none, :starved]
}

test "neither the enemy nor the drowned eat a herd's food" {
  animals = [animal(:indigo, "g1", 4), animal(:rust, "g2", 3), animal(:indigo, "b1", 1)]
  expect fates(animals, flood: :marsh, food: 4) == "lives lives drowned"
}

test "a famine is the same as removing the biggest until the rest fit" (
  animals: List<Animal>,
  food: u8,
) {
  board = board_of(animals)
  age = Age { name: "Test", flood: :sea, food: food % 20 }
  var left = board.animals.filter(one => board.is_dry(one.square) or one.body.plumage == :flight)
  for side in Side.all {
    while left.filter(one => one.side == side).sum(one => Int(one.body.size)) > age.food {
      herd = left.filter(one => one.side == side)
      biggest = herd.max_by(one => (one.body.size, -one.id)) else panic("the herd is empty")
      left.retain(one => one.id != biggest.id)
    }
  }

  expect survivors(board, age) == left
}
