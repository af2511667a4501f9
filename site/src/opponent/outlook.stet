// How the opponent judges a position. It scores each herd against the present age and against every
// age still to come: which animals would last until then, and how soon they could breed what it
// asks.
import ../rules/board { Animal, Board, Side }
import ../rules/body { Body }
import ../rules/calendar { Age, age_count, last_turn, turns_per_age }
import ../rules/extinction { unfitness }
import ../rules/land { Land, board_width, squares }
import ../rules/position { Position }

// Scores are in animals, where 1.0 is one that's sure to see the end. These came from self-play.
const last_age_worth = 0.5
const other_age_worth = 0.125
const generation_cost = 0.2
const egg_worth = 0.25
const hunting_worth = 0.04

// A herd is bred to be small enough that this many can share the food.
const wanted_herd = 7.0

// No animal can travel this far in a whole match.
const out_of_reach = last_turn * board_width

// What an age asks of an animal. It's worked out once for a whole search.
type Demand {
  age: Age,
  // For each square, how far it is to ground that will still be dry.
  refuge_distances: List<Int>,
  // From 0 while there's land for everyone, to 1 if there's none.
  need_to_fly: F64,
}

fn Demand.new(land: Land, age: Age) -> Demand {
  refuges = squares.filter(square => land.ground(square).is_above(age.flood))
  refuge_distances = squares.map(square => {
    refuges.map(refuge => square.distance(refuge)).min() else out_of_reach
  })

  need_to_fly = max(0.0, 1.0 - F64(refuges.size) / (3.0 * wanted_herd))
  Demand { age, refuge_distances, need_to_fly }
}

// Roughly how many generations lie between this body and one that suits the age.
fn Demand.generations_from(self, body: Body) -> F64 {
  to_warm = if @age.has_frost and body.plumage == :scales { 2.0 } else { 0.0 }
  to_shrink = max(0.0, F64(body.size) - min(F64(@age.largest), F64(@age.food) / wanted_herd))
  to_fly = F64(3 - Int(body.plumage) + max(0, body.size - 2))
  to_warm + to_shrink + to_fly * @need_to_fly
}

fn Demand.moves_to_refuge(self, animal: Animal) -> Int {
  if animal.body.can_fly() { return 0 }
  @refuge_distances[animal.square.index()].ceil_div(animal.body.reach())
}

pub type Outlook { demands: List<Demand> }

pub fn Outlook.new(position: Position) -> Outlook {
  Outlook { demands: position.calendar.map(age => Demand(position.board.land, age)) }
}

// How far ahead the side whose turn it is stands.
pub fn Outlook.judge(self, position: Position) -> F64 {
  (board, side) = (position.board, position.mover())
  if position.is_over() {
    return final_score(board.head_count(side) - board.head_count(side.other()))
  }

  ours = @prospects(position, side)
  theirs = @prospects(position, side.other())
  own_score = @herd_score(position, side, ours) + 0.7 * best_capture(board, ours, theirs)
  own_score
    - @herd_score(position, side.other(), theirs)
    + hunting(ours, theirs)
    - hunting(theirs, ours)
}

// A win outweighs any position that's still open, and a wider win is better.
fn final_score(lead: Int) -> F64 { F64(lead.clamp(-1, 1) * 100 + lead) }

type Prospect { animal: Animal, worth: F64 = 0.0, chance: F64 = 1.0 }

// Follows a herd through the rest of the calendar. An animal earns a little for each age that it's
// likely to outlast, and most for the last one.
fn Outlook.prospects(self, position: Position, side: Side) -> List<Prospect> {
  ages_ended = position.age_index()
  var herd = position.board.herd(side).map(animal => {
    Prospect { animal, worth: F64(ages_ended) * other_age_worth * 0.5 }
  })

  herd.sort_by(one => (one.animal.body.size, -one.animal.id))
  for index in ages_ended..age_count {
    weather(edit herd, @demands[index], turns_left(position, side, index))
    worth = if index == age_count - 1 { last_age_worth } else { other_age_worth }
    for edit one in herd { one.worth += worth * one.chance }
  }

  herd
}

// Lowers each animal's chance by the hardships of one age. The herd is in the order that it eats.
fn weather(edit herd: List<Prospect>, demand: Demand, turns: Int) {
  var eaten = 0, spent = 0
  for edit one in herd {
    body = one.animal.body
    moves = demand.moves_to_refuge(one.animal)
    is_unfit = unfitness(body, demand.age) is not none
    if one.chance == 0.0
        or is_unfit
        or spent + moves > turns
        or eaten + body.size > demand.age.food {
      one.chance = 0.0
      continue
    }

    eaten += body.size
    spent += moves
    if moves > 0 {
      one.chance = min(one.chance, 0.85 - 0.5 * F64(moves) / F64(min(turns, 6)))
    }
  }
}

// The turns that a side has before an age ends.
fn turns_left(position: Position, side: Side, age_index: Int) -> Int {
  turns = (age_index + 1) * turns_per_age - position.turn
  if side == position.mover() { (turns + 1) / 2 } else { turns / 2 }
}

fn Outlook.herd_score(self, position: Position, side: Side, herd: [Prospect]) -> F64 {
  eggs = min(position.eggs(side), turns_left(position, side, position.age_index()))
  var score = F64(eggs) * egg_worth
  for one in herd { score += one.worth }
  for demand in @demands[position.age_index()..] {
    score -= generation_cost * lineage_gap(herd, demand)
  }

  score
}

// How far a herd is from breeding what an age asks. Its second-best parent counts too, since the
// best may be taken.
fn lineage_gap(herd: [Prospect], demand: Demand) -> F64 {
  var best = 12.0, second = 12.0
  for one in herd {
    gap = demand.generations_from(one.animal.body)
    second = min(second, max(best, gap))
    best = min(best, gap)
  }

  0.7 * best + 0.3 * second
}

// The worth of the best prey that can be taken at once.
fn best_capture(board: Board, hunters: [Prospect], prey: [Prospect]) -> F64 {
  var best = 0.0
  for target in prey {
    if target.worth > best and hunters.any(one => board.can_take(one.animal, target.animal)) {
      best = target.worth
    }
  }

  best
}

// A reward for having bigger animals within two moves of the enemy's valuable ones.
fn hunting(hunters: [Prospect], prey: [Prospect]) -> F64 {
  var score = 0.0
  for target in prey {
    for hunter in hunters {
      (body, distance) = (hunter.animal.body, hunter.animal.square.distance(target.animal.square))
      if body.size > target.animal.body.size and distance <= 2 * body.reach() {
        score += hunting_worth * target.worth
      }
    }
  }

  score
}
