// An animal's three traits, and the single steps by which a child can differ from its parent.
import json { Json }

pub type Weight = Int where 1 <= it <= 5
pub type Stride = Int where 1 <= it <= 3
pub type Plumage = scales | feathers | gliding | flight

// Weight is traded for flight: each step of plumage lowers the greatest size by one.
pub data Body { size: Weight, stride: Stride, plumage: Plumage } where size + Int(plumage) <= 5

pub const founder = Body { size: 4, stride: 1, plumage: :scales }

pub table Mutation | size: Int | stride: Int | plumage: Int {
  smaller          | -1        | 0           | 0
  longer_stride    | 0         | 1           | 0
  more_plumage     | 0         | 0           | 1
  bigger           | 1         | 0           | 0
  shorter_stride   | 0         | -1          | 0
  less_plumage     | 0         | 0           | -1
}

pub Mutation is Json

pub spec fn is_one_step_apart(a: Body, b: Body) -> Bool {
  change = (a.size - b.size, a.stride - b.stride, Int(a.plumage) - Int(b.plumage))
  change is (1 | -1, 0, 0) | (0, 1 | -1, 0) | (0, 0, 1 | -1)
}

// Returns none if the trait can go no further, or the child would be too heavy for its plumage.
pub fn Body.child(self, mutation: Mutation) -> Body? {
  claim if result is some(child) { is_one_step_apart(self, child) }
  claim if result is some(child) {
    match mutation {
      :smaller => child.size < @size
      :bigger => child.size > @size
      :shorter_stride => child.stride < @stride
      :longer_stride => child.stride > @stride
      :less_plumage => Int(child.plumage) < Int(@plumage)
      :more_plumage => Int(child.plumage) > Int(@plumage)
    }
  }

  size = try Weight.of(@size + mutation.size)
  stride = try Stride.of(@stride + mutation.stride)
  plumage = try Plumage.all.get(Int(@plumage) + mutation.plumage)
  if size + Int(plumage) > 5 { return none }
  Body { size, stride, plumage }
}

pub proof fn every_single_step_can_hatch(parent: Body, wanted: Body) {
  require is_one_step_apart(parent, wanted)
  claim any mutation: Mutation { parent.child(mutation) == wanted }
}

pub fn Body.has_wings(self) -> Bool { @plumage is :gliding | :flight }

pub fn Body.can_fly(self) -> Bool { @plumage == :flight }

// The most squares that one move can cover.
pub fn Body.reach(self) -> Int {
  if @has_wings() { @stride + 1 } else { @stride }
}
