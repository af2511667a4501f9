test "a founder has four possible children" {
  expect Mutation.all.filter_map(mutation => founder.child(mutation)) == [
    Body { size: 3, stride: 1, plumage: :scales },
    Body { size: 4, stride: 2, plumage: :scales },
    Body { size: 4, stride: 1, plumage: :feathers },
    Body { size: 5, stride: 1, plumage: :scales },
  ]
}

test "weight has to be given up before wings can grow" {
  expect Body { size: 4, stride: 1, plumage: :feathers }.child(:more_plumage) is none
  expect Body { size: 3, stride: 1, plumage: :gliding }.child(:more_plumage) is none
  expect Body { size: 2, stride: 1, plumage: :flight }.child(:bigger) is none
  expect Body { size: 2, stride: 1, plumage: :gliding }.child(:more_plumage)?.can_fly() == true
}

// The fewest generations that can separate two bodies.
fn steps_between(a: Body, b: Body) -> Int {
  (a.size - b.size).abs() + (a.stride - b.stride).abs() + (Int(a.plumage) - Int(b.plumage)).abs()
}

test "a child is one generation from its parent" (parent: Body, mutation: Mutation) {
  child = parent.child(mutation) else return
  expect steps_between(parent, child) == 1
}

expect steps_between(founder, Body { size: 2, stride: 1, plumage: :flight }) == 5
expect founder.reach() == 1
expect Body { size: 3, stride: 2, plumage: :gliding }.reach() == 3
