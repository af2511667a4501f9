// Who dies at the end of an age, and why.
import ./board { Animal, Board, Side, are_in_birth_order }
import ./body { Body }
import ./calendar { Age }

pub type Cause = taken | drowned | frozen | starved

// An animal eats its size in food.
pub fn appetite(animals: [Animal], side: Side) -> Int {
  animals.sum(animal => if animal.side == side { Int(animal.body.size) } else { 0 })
}

// What the end of this age would do to the animal, or none if it would survive. The warnings on the
// page and the extinction itself both come from here.
pub fn fate(board: Board, age: Age, animal: Animal) -> Cause? {
  spec is_sunk = Int(board.land.ground(animal.square)) <= Int(age.flood)
  spec drowns = is_sunk and animal.body.plumage != :flight
  claim (result == :drowned) == drowns
  claim (result == :frozen) == (not drowns and age.has_frost and animal.body.plumage == :scales)
  claim if animal.body.size > age.largest { result is not none }
  claim result != :taken

  if exposure(board, age, animal) is some(cause) { return cause }
  if food_needed(board, age, animal) > age.food { :starved } else { none }
}

pub data Doom { age: Age, cause: Cause }

// When and how the animal would die, if these ages ended one after another and nobody played.
pub fn doom(board: Board, ages: [Age], animal: Animal) -> Doom? {
  var remaining = copy board
  for age in ages {
    if fate(remaining, age, animal) is some(cause) { return Doom { age, cause } }
    remaining.animals = survivors(remaining, age)
  }

  none
}

// What would kill the animal even if it had no herd to share the food with.
fn exposure(board: Board, age: Age, animal: Animal) -> Cause? {
  is_dry = board.land.ground(animal.square).is_above(age.flood)
  if not is_dry and not animal.body.can_fly() { return :drowned }
  unfitness(animal.body, age)
}

// What would kill this body wherever it stood.
pub fn unfitness(body: Body, age: Age) -> Cause? {
  if age.has_frost and body.plumage == :scales { return :frozen }
  if body.size > age.largest { :starved } else { none }
}

// What a herd asks of this age's food. Those whom the age kills in another way don't come to eat.
pub fn demand(board: Board, age: Age, side: Side) -> Int {
  spec is_anyone_hungry = any animal in board.animals {
    animal.side == side and animal.body.size <= age.largest and fate(board, age, animal) == :starved
  }

  claim (result > age.food) == is_anyone_hungry

  eaters =
    board.animals.filter(animal => animal.side == side and exposure(board, age, animal) is none)
  total = eaters.sum(animal => Int(animal.body.size))

  // If there's too little, then the last to eat goes hungry.
  prove if eaters.max_by(animal => (animal.body.size, -animal.id)) is some(last) {
    total <= food_needed(board, age, last)
  }

  total
}

// A herd eats in order. This is how much it has eaten by the time that this animal is full.
fn food_needed(board: Board, age: Age, animal: Animal) -> Int {
  board.animals.sum(other => share(board, age, other, animal))
}

fn share(board: Board, age: Age, eater: Animal, last: Animal) -> Int {
  eats =
    eater.side == last.side and eats_no_later(eater, last) and exposure(board, age, eater) is none
  if eats { eater.body.size } else { 0 }
}

// The small eat before the large, and among equals the young eat before the old.
fn eats_no_later(a: Animal, b: Animal) -> Bool {
  a.body.size < b.body.size or (a.body.size == b.body.size and a.id >= b.id)
}

pub fn survivors(board: Board, age: Age) -> List<Animal> {
  claim result == board.animals.filter(animal => fate(board, age, animal) is none)
  claim every side: Side { appetite(result, side) <= age.food }

  proof survivors_fit(board, age, :indigo)
  proof survivors_fit(board, age, :rust)
  board.animals.filter(animal => fate(board, age, animal) is none)
}

// The last survivor to eat was fed, and the food that it needed includes every other survivor's.
proof fn survivors_fit(board: Board, age: Age, side: Side) {
  claim appetite(board.animals.filter(animal => fate(board, age, animal) is none), side) <= age.food

  fed = board.animals.filter(animal => fate(board, age, animal) is none)
  prove appetite(fed, side) == board.animals.sum(animal => meal(board, age, side, animal))
  if fed.filter(animal => animal.side == side).max_by(animal => (animal.body.size, -animal.id))
      is some(last) {
    sum_le(
      board.animals,
      animal => meal(board, age, side, animal),
      animal => share(board, age, animal, last),
    )
  }
}

spec fn meal(board: Board, age: Age, side: Side, animal: Animal) -> Int {
  if animal.side == side and fate(board, age, animal) is none { animal.body.size } else { 0 }
}

pub proof fn nobody_starves_amid_plenty(board: Board, age: Age, animal: Animal) {
  require appetite(board.animals, animal.side) <= age.food and animal.body.size <= age.largest
  claim fate(board, age, animal) != :starved
}

pub proof fn the_biggest_starve_first(board: Board, age: Age, starved: Animal, fed: Animal) {
  require starved.side == fed.side
  require fate(board, age, starved) == :starved and fate(board, age, fed) is none
  claim starved.body.size >= fed.body.size
}

pub proof fn the_oldest_of_equals_starve_first(
  board: Board,
  age: Age,
  starved: Animal,
  fed: Animal,
) {
  require starved.side == fed.side and starved.body.size == fed.body.size
  require fate(board, age, starved) == :starved and fate(board, age, fed) is none
  claim starved.id < fed.id
}

// An animal that's within the size limit starves only if the survivors leave too little for it.
pub proof fn no_famine_takes_more_than_it_must(board: Board, age: Age, starved: Animal) {
  require are_in_birth_order(board.animals) and board.animals.has(starved)
  require fate(board, age, starved) == :starved and starved.body.size <= age.largest
  claim appetite(survivors(board, age), starved.side) + starved.body.size > age.food

  // Only survivors eat before the first animal to go hungry, and that one is no bigger than this.
  side = starved.side
  hungry = board.animals.filter(
    animal => animal.side == side
      and exposure(board, age, animal) is none
      and fate(board, age, animal) == :starved
  )
  prove hungry.has(starved)
  prove appetite(survivors(board, age), side)
    == board.animals.sum(animal => meal(board, age, side, animal))
  if hungry.min_by(animal => (animal.body.size, -animal.id)) is some(first) {
    prove every animal in board.animals {
      share(board, age, animal, first) <= meal(board, age, side, animal) + own_meal(first, animal)
    }

    sum_le(
      board.animals,
      animal => share(board, age, animal, first),
      animal => meal(board, age, side, animal) + own_meal(first, animal),
    )
    eats_once(board.animals, first)
  }
}

spec fn own_meal(eater: Animal, animal: Animal) -> Int {
  if animal.id == eater.id { eater.body.size } else { 0 }
}

proof fn eats_once(animals: [Animal], eater: Animal) {
  require are_in_birth_order(animals)
  claim animals.sum(animal => own_meal(eater, animal)) <= eater.body.size
}
