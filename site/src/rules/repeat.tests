import ./body { Body }
import ./board { Animal }
import ./helpers { animal, at, hatch, long_before, mild, move, random_history, waits }
import ./history { History, replay }
import ./worlds { World }

// Indigo is to play, and Rust has an animal out of the way.
fn among(animals: [Animal]) -> Position { long_before(mild, animals + [animal(:rust, "g7", 4)]) }

test "a move is made by whoever is on its square, if that animal's traits allow it" {
  deed = Deed.moved(animal(:indigo, "c2", 4, stride: 2), at("c4"))
  runner = animal(:indigo, "c2", 3, stride: 3)
  for others in [List<Animal>(), [animal(:rust, "c4", 2)]] {
    expect repeat(among([runner] + others), deed) == Repeat { choice: move("c2", "c4") }
  }

  refused: List<List<Animal>> = [
    [animal(:indigo, "c3", 4)],
    [animal(:indigo, "c2", 4)],
    [animal(:rust, "c2", 4, stride: 2), animal(:indigo, "b1", 4)],
    [runner, animal(:rust, "c3", 1)],
    [runner, animal(:rust, "c4", 3)],
    [runner, animal(:indigo, "c4", 1)],
  ]

  for animals in refused { expect repeat(among(animals), deed) is none }
}

test "a hunter goes to the same square, though its prey has left" {
  hunter = animal(:indigo, "c2", 4)
  position = among([hunter, animal(:rust, "d3", 3)])
  expect repeat(position, :took(hunter, animal(:rust, "c3", 3)))?.choice == move("c2", "c3")
}

test "the same child is hatched by whichever step leads to it, or not at all" {
  child = animal(:indigo, "c3", 3, stride: 2)
  deed = Deed.hatched(animal(:indigo, "c2", 3), :longer_stride, child)
  (parent, step): (Animal, Mutation?) = each(
    (animal(:indigo, "c2", 3), :longer_stride),
    (animal(:indigo, "c2", 4, stride: 2), :smaller),
    (animal(:indigo, "c2", 3, plumage: :feathers, stride: 2), :less_plumage),
    (animal(:indigo, "c2", 3, stride: 2), none),
    (animal(:indigo, "c2", 4), none),
    (animal(:indigo, "d2", 3), none),
  )

  expect repeat(among([parent]), deed) == step.map(it => Repeat { choice: hatch("c2", it, "c3") })
  expect repeat(among([parent, animal(:rust, "c3", 1)]), deed) is none
}

test "a hatching needs an egg" {
  deed = replay(:pangaea, [hatch("d1", :smaller, "d2")]).reports[0].deed
  var history = History(:pangaea)
  for nest in ["c1", "c2", "e1"] {
    expect repeat(history.position, deed) is not none
    expect history.take_turn(hatch("d1", :smaller, nest)) and history.take_turn(none)
  }

  expect repeat(history.position, deed) is none
}

test "a wait is a wait, until the match is over" {
  expect repeat(replay(:pangaea, waits(19)).position, :waited) == Repeat { choice: none }
  expect repeat(replay(:pangaea, waits(20)).position, :waited) is none
}

test "repeating every deed of a match gives that match" (world: World, picks: [u16; 50]) {
  original = random_history(world, picks)
  var again = History(world)
  for report in original.reports {
    found = repeat(again.position, report.deed) else panic("it can't be repeated")
    expect again.take_turn(found.choice)
  }

  expect again == original
}
