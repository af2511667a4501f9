// Each test sets two herds apart in just one way, and none depends on the exact weights.
import ../rules/helpers { animal, hatch, long_before, mild, with_one_hard_age }

const frost = Age { ..mild, has_frost: true }
const deluge = Age { ..mild, flood: :hills }

// How far ahead Indigo is judged to be.
fn lead(position: Position) -> F64 {
  score = Outlook(position).judge(position)
  if position.mover() == :indigo { score } else { -score }
}

// A lead that's only a rounding error counts as none.
fn favorite(position: Position) -> Side? {
  if lead(position).abs() < 0.000001 { return none }
  if lead(position) > 0.0 { :indigo } else { :rust }
}

// Both stand on the peaks, and both would live or both would die. The first is the better parent.
const lineages: List<(Age, Animal, Animal)> = [
  // Nearer to flight, by plumage and then by weight.
  (deluge, animal(:indigo, "g1", 2, :feathers), animal(:rust, "g7", 2)),
  (deluge, animal(:indigo, "g1", 2, :gliding), animal(:rust, "g7", 2, :feathers)),
  (deluge, animal(:indigo, "g1", 2, :flight), animal(:rust, "g7", 2, :gliding)),
  (deluge, animal(:indigo, "g1", 2, :gliding), animal(:rust, "g7", 3, :gliding)),
  // Already warm, though too big.
  (Age { ..frost, largest: 3 }, animal(:indigo, "g1", 4, :feathers), animal(:rust, "g7", 4)),
  // Nearer to the size limit, and then to a size at which a whole herd can be fed.
  (Age { ..mild, largest: 2 }, animal(:indigo, "g1", 3), animal(:rust, "g7", 4)),
  (Age { ..mild, food: 14 }, animal(:indigo, "g1", 3), animal(:rust, "g7", 4)),
]

test "a lineage gets credit for being nearer to what any age asks, until that age has ended" {
  (age, nearer, further) = each(lineages)
  (index, present) = (each(0..5), each(0..5))
  position = with_one_hard_age(index, age, [nearer, further], turn: 10 * present + each(0, 1))
  expect favorite(position) == if index >= present { some(Side.indigo) } else { none }
}

test "a herd's best parent counts, and so does its second best" {
  (ours, theirs) = each(([1, 3], [2, 3]), ([1, 2], [1, 3]), ([2, 1], [3, 1]))
  animals = [
    animal(:indigo, "g1", ours[0]), animal(:indigo, "f1", ours[1]),
    animal(:rust, "g7", theirs[0]), animal(:rust, "f7", theirs[1]),
  ]
  expect favorite(long_before(Age { ..mild, food: 7 }, animals)) == :indigo
  expect favorite(long_before(mild, animals)) is none
}

// With two perfect parents on each side, another animal matters only by whether it would live.
fn beside_fliers(others: [Animal]) -> List<Animal> {
  [
    animal(:indigo, "a1", 1, :flight), animal(:indigo, "b1", 1, :flight),
    animal(:rust, "a7", 1, :flight), animal(:rust, "b7", 1, :flight),
  ] + others
}

// The first would outlast the age, and the second wouldn't, or would have further to go.
const rivals: List<(Age, Animal, Animal)> = [
  (frost, animal(:indigo, "g1", 2, :feathers), animal(:rust, "g7", 2)),
  (Age { ..mild, largest: 2 }, animal(:indigo, "g1", 2), animal(:rust, "g7", 3)),
  (Age { ..mild, food: 4 }, animal(:indigo, "g1", 2), animal(:rust, "g7", 3)),
  (deluge, animal(:indigo, "g1", 1), animal(:rust, "f7", 1)),
  (deluge, animal(:indigo, "f1", 1), animal(:rust, "e7", 1)),
  (deluge, animal(:indigo, "e1", 1, stride: 2), animal(:rust, "e7", 1)),
  (deluge, animal(:indigo, "g1", 1), animal(:rust, "f7", 1, stride: 3)),
  (deluge, animal(:indigo, "e1", 1, :gliding), animal(:rust, "e7", 1, :feathers)),
  (deluge, animal(:indigo, "e1", 1, :flight), animal(:rust, "e7", 1, :gliding)),
]

test "an animal is worth more if it's likelier to outlast any age that hasn't ended" {
  (age, safer, other) = each(rivals)
  (index, present) = (each(0..5), each(0..5))
  position = with_one_hard_age(index, age, beside_fliers([safer, other]), turn: 10 * present)
  expect favorite(position) == if index >= present { some(Side.indigo) } else { none }
}

test "outlasting the last age counts for more than outlasting an earlier one" {
  animals = beside_fliers([animal(:indigo, "g1", 1, :feathers), animal(:rust, "g7", 1)])

  // An animal that dies in the fourth age misses the fifth as well.
  last_age_alone = lead(with_one_hard_age(4, frost, animals))
  last_two_ages = lead(with_one_hard_age(3, frost, animals))
  expect last_age_alone < last_two_ages < 2.0 * last_age_alone - 0.000001
}

test "a giant is expected to starve before the small do" {
  animals = beside_fliers([animal(:indigo, "g1", 4)])
  expect favorite(with_one_hard_age(0, Age { ..mild, food: each(4, 5) }, animals)) is none
  expect favorite(with_one_hard_age(0, Age { ..mild, food: 6 }, animals)) == :indigo
}

test "an animal is written off once its side has too few turns to lead it out of a flood" {
  // A side's last two turns of the first age are 6 and 8, or 7 and 9.
  (side, last_chance) = each((Side.indigo, 6), (Side.rust, 7))
  turn = each(5..10)

  // The oldest is two moves from the peaks, or is one move away and has to wait for a friend.
  herd: List<Animal> = if each(true, false) {
    [animal(side, "e4", 1)]
  } else {
    [animal(side, "f4", 1), animal(side, "f3", 1)]
  }

  present = lead(with_one_hard_age(0, deluge, beside_fliers(herd), turn: turn))
  absent = lead(with_one_hard_age(0, deluge, beside_fliers(herd[1..]), turn: turn))
  expect (present == absent) == (turn > last_chance)
}

test "no stride is long enough to escape a flood that leaves no land" {
  animals = [animal(:indigo, "g1", 4, stride: 3), animal(:rust, "g7", 4)]
  expect favorite(long_before(Age { ..mild, flood: :peaks }, animals)) is none
}

test "an egg is better kept than spent on a child that won't outlast the age" {
  position = with_one_hard_age(0, frost, beside_fliers([animal(:indigo, "g1", 1)]))
  expect lead(position.after(hatch("g1", :longer_stride, "g2"))) < lead(position.after(none))
}

test "a hunter is better off near its prey, and better still in reach of it" {
  leads = ["g7", "g3", "g2"].map(square => {
    lead(long_before(mild, [animal(:indigo, "g1", 4), animal(:rust, square, 3)]))
  })

  expect leads[0] < leads[1] < leads[2]
  hunted = long_before(mild, [animal(:indigo, "g1", 3), animal(:rust, "g3", 4)])
  expect favorite(hunted) == :rust
}

test "a wide win beats a narrow one, which beats a wide lead in a match that's still open" {
  herd = ["g1", "g2", "f1", "f2", "e1", "e2"].map(square => animal(:indigo, square, 1))
  open = lead(long_before(mild, herd + [animal(:rust, "g7", 1)]))
  expect 0.0 < open < lead(long_before(mild, herd[..1])) < lead(long_before(mild, herd))
}
