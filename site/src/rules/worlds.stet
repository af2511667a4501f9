// The worlds that a match can be played in. Each has its own map and its own calendar.
import json { Json }
import ./board { Animal, Board, Side }
import ./body { Body, founder }
import ./calendar { Age, Calendar }
import ./land { Land, Square }
import ./position { Position }

pub table World | title: Str | blurb: Str {
  pangaea       | "Pangaea"  | "One mountain, and not room for everyone."
  tethys        | "Tethys"   | "The sea comes early and splits the land. Grow wings."
  gondwana      | "Gondwana" | "A long ridge and an early frost. Feathers first."
}

pub World is Json

fn World.map(self) -> Str {
  match self {
    :pangaea => """
      ~ . . . . . ~
      . . - - - - .
      . - n A n - .
      - n A A A n -
      . - n A n - .
      . - - - - . .
      ~ . . . . . ~
      """
    :tethys => """
      ~ - - . . . ~
      n n - - . - -
      A A n . - n n
      A A - ~ - A A
      n n - . n A A
      - - . - - n n
      ~ . . . - - ~
      """
    :gondwana => """
      ~ . . - - - n
      . . - - n A A
      ~ - - n A A n
      . - n A n - .
      n A A n - - ~
      A A n - - . .
      n - - - . . ~
      """
  }
}

fn World.calendar(self) -> Calendar {
  match self {
    :pangaea => [
      Age { name: "Triassic", flood: :sea, food: 24, largest: 5 },
      Age { name: "Jurassic", flood: :marsh, food: 22, largest: 5 },
      Age { name: "Cretaceous", flood: :plains, food: 20, largest: 4 },
      Age { name: "Impact", flood: :plains, food: 18, largest: 3, has_frost: true },
      Age { name: "Paleogene", flood: :hills, food: 16, largest: 2, has_frost: true },
    ]
    :tethys => [
      Age { name: "Triassic", flood: :marsh, food: 24, largest: 5 },
      Age { name: "Jurassic", flood: :plains, food: 22, largest: 4 },
      Age { name: "Cretaceous", flood: :plains, food: 20, largest: 4 },
      Age { name: "Impact", flood: :hills, food: 18, largest: 3, has_frost: true },
      Age { name: "Paleogene", flood: :hills, food: 17, largest: 2, has_frost: true },
    ]
    :gondwana => [
      Age { name: "Triassic", flood: :sea, food: 22, largest: 5 },
      Age { name: "Jurassic", flood: :marsh, food: 20, largest: 4, has_frost: true },
      Age { name: "Cretaceous", flood: :marsh, food: 18, largest: 3, has_frost: true },
      Age { name: "Impact", flood: :plains, food: 17, largest: 3, has_frost: true },
      Age { name: "Paleogene", flood: :hills, food: 16, largest: 2, has_frost: true },
    ]
  }
}

const homes = [
  Square { column: 1, row: 0 },
  Square { column: 3, row: 0 },
  Square { column: 5, row: 0 },
]

// The maps are read by the build, so that a proof can see that the founders begin on land.
const lands = World.all.map(world => Land(world.map()))

pub fn World.opening(self) -> Position {
  claim result.turn == 0 and result.board.waterline == :sea
  claim every side: Side {
    result.board.head_count(side) == 3 and result.eggs(side) == 3
  }

  claim every animal in result.board.animals {
    animal.body == Body { size: 4, stride: 1, plumage: :scales }
  }

  animals = List.filled_by(2 * homes.size, id => {
    if id < homes.size {
      Animal { id, side: :indigo, body: founder, square: homes[id] }
    } else {
      Animal { id, side: :rust, body: founder, square: homes[id - homes.size].opposite() }
    }
  })

  Position(Board { land: Frozen.of(lands[Int(self)]), animals }, @calendar())
}
