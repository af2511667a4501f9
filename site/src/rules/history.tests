import ./helpers { hatch, move, random_history, waits }

test "a child's life names its parent and its turn" {
  history = replay(:pangaea, [hatch("d1", :smaller, "d2"), none, hatch("d2", :more_plumage, "d3")])
  expect history.lives[6..].map(life => (life.parent, life.born)) == [(1, 1), (6, 3)]
  expect history.lives[7].body == Body { size: 3, stride: 1, plumage: :feathers }
}

test "a replay stops at an illegal play" {
  expect replay(:pangaea, [move("d1", "d2"), move("d2", "d3"), none]).position.turn == 1
}

test "a replay stops once a side has died out" {
  history = replay(:pangaea, waits(60))
  expect history.position.turn == 20
  expect history.reports[19].deaths().map(death => death.cause) == List.filled(6, Cause.drowned)
}

test "every animal that has lived is on the board, or has died once" (
  world: World,
  picks: [u16; 50],
) {
  history = random_history(world, picks)
  living = history.position.board.animals.map(animal => animal.id)
  dead = history.reports.flat_map(report => report.deaths()).map(death => death.animal.id)
  expect (living + dead).sorted() == history.lives.map(life => life.id)
}

test "the head count at each turn is those born by then, less those dead" (
  world: World,
  side: Side,
  picks: [u16; 50],
) {
  history = random_history(world, picks)
  expected = List.filled_by(history.position.turn + 1, turn => {
    born = history.lives.count(life => life.side == side and life.born <= turn)
    deaths = history.reports[..turn].flat_map(report => report.deaths())
    born - deaths.count(death => death.animal.side == side)
  })

  expect history.head_counts(side) == expected
}
