import ./land { squares }

test "both sides begin alike, on a map that looks the same from either end" {
  board = each(World.all).opening().board
  expect squares.all(square => board.land.ground(square) == board.land.ground(square.opposite()))
  expect board.animals.size == 6
  for animal in board.animals {
    expect animal.body == founder and board.is_dry(animal.square)
    expect board.animal_at(animal.square.opposite())?.side == animal.side.other()
  }
}

test "the sea never falls, and the food always tightens" {
  ages = each(World.all).calendar()
  for index in 1..ages.size {
    expect not ages[index - 1].flood.is_above(ages[index].flood)
    expect ages[index].food < ages[index - 1].food
  }
}

test "a frost never thaws, and the size limit never rises" {
  ages = each(World.all).calendar()
  for index in 1..ages.size {
    expect ages[index].has_frost or not ages[index - 1].has_frost
    expect ages[index].largest <= ages[index - 1].largest
  }
}

test "each world opens on its own map" {
  world = each(World.all)
  expect world.opening().board.land == Frozen.of(Land(world.map()))
}
