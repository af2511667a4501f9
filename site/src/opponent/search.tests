import ../rules/board { Side }
import ../rules/calendar { Age }
import ../rules/helpers { animal, board_of, long_before, mild, move, random_history }
import ../rules/worlds { World }

test "what it hatches today depends on an age that's four ages away" {
  (skill, seed) = (each(Skill.all), each(0..4))
  animals = [animal(:indigo, "g1", 4), animal(:rust, "g7", 4)]
  frost = long_before(Age { ..mild, has_frost: true }, animals)
  famine = long_before(Age { ..mild, largest: 3 }, animals)
  expect decide(frost, skill, seed).choice?.mutation == :more_plumage
  expect decide(famine, skill, seed).choice?.mutation == :smaller
}

test "it breeds toward flight more often if a flood is four ages away" {
  skill = each(Skill.all)
  animals = [animal(:indigo, "g1", 2), animal(:rust, "g7", 2)]

  // Gentle's whims can outweigh so distant a gain, so this counts over many seeds.
  seeds = List.filled_by(if skill == :gentle { 200 } else { 8 }, seed => seed)
  counts = [mild, Age { ..mild, flood: :hills }].map(age => {
    position = long_before(age, animals)
    seeds.count(seed => decide(position, skill, seed).choice?.mutation == :more_plumage)
  })

  expect counts[1] > counts[0]
  expect skill == :gentle or counts[1] == seeds.size
}

test "a doomed parent is worth more if its descendants could meet a coming age sooner" {
  animals = [animal(:indigo, "g1", 3), animal(:rust, "g7", 4)]
  famine = long_before(Age { ..mild, food: 14, largest: 2 }, animals)
  plenty = long_before(mild, animals)
  expect Outlook(famine).judge(famine) > 0.0
  expect Outlook(plenty).judge(plenty) == 0.0
}

test "it takes the last enemy when it can" {
  position = long_before(mild, [animal(:indigo, "e1", 4), animal(:rust, "e2", 3)])
  expect decide(position, each(Skill.all), 1).choice == move("e1", "e2")
}

test "it climbs out of a flood on its last turn" {
  board = board_of([animal(:indigo, "b1", 4), animal(:rust, "g7", 4)])
  var position = Position(board, List.filled(5, Age { ..mild, flood: :marsh }), turn: 8)
  position = position.after(decide(position, each(Skill.all), 1).choice).after(none)
  expect position.board.head_count(:indigo) == 1
}

test "it weighs every move and every hatching" {
  position = long_before(mild, [animal(:indigo, "g1", 4), animal(:rust, "g7", 4)])
  decision = decide(position, :gentle, 1)

  // A corner has three neighbors, a founder has four possible children, and it can also wait.
  expect (decision.moves, decision.hatchings, decision.positions_judged) == (3, 12, 16)
}

test "a deeper search wins more matches than it loses" {
  set_time_limit(120s)
  var wins = 0
  for world in World.all {
    for seed in 0..4 {
      var position = world.opening()
      while not position.is_over() {
        skill: Skill = if position.mover() == :indigo { :keen } else { :gentle }
        position = position.after(decide(position, skill, seed).choice)
      }

      if position.leader() == :indigo { wins += 1 }
    }
  }

  expect wins > 6
}

// The minimax below shares `best_branches` with the search, so it can't notice a play left out.
test "at every level, it follows the likeliest of all the moves, hatchings and the wait" (
  world: World,
  picks: List<u16>,
  is_first_level: Bool,
) {
  position = random_history(world, picks).position
  if position.is_over() { return }
  outlook = Outlook(position)
  futures = position.plays().map(play => position.after(play)) + [position.after(none)]
  scores = futures.map(future => -outlook.judge(future))

  most = if is_first_level { first_beam } else { later_beam }
  var search = Search { outlook }
  followed = search.best_branches(position, most)
  expect followed.size == min(most, futures.size)
  for rank, branch in followed {
    expect branch.position == position.after(branch.choice)
    expect branch.score == -outlook.judge(branch.position)
    expect scores.count(score => score > branch.score) <= rank
  }
}

// Plain minimax over the same branches, which prunes nothing.
fn minimax(edit search: Search, branch: Branch, depth: Int) -> F64 {
  if depth == 0 or branch.position.is_over() { return branch.score }
  var score = F64.max_value()
  for reply in search.best_branches(branch.position, later_beam) {
    score = min(score, -minimax(edit search, reply, depth - 1))
  }

  score
}

test "pruning doesn't change a score" {
  turns = each(2, 7, 14)
  position = random_history(:gondwana, List.filled_by(turns, turn => u16(turn * 37))).position
  var search = Search { outlook: Outlook(position) }
  branch = search.branch(position, none)
  expect search.follow(branch, 3, -F64.max_value(), F64.max_value())
    == minimax(edit search, branch, 3)
}

test "each strength looks as far ahead as the page says, and gives up no more than its whim" {
  set_time_limit(120s)
  (skill, turns_ahead, whim) =
    each((Skill.gentle, 1, 0.6), (Skill.keen, 2, 0.1), (Skill.fierce, 4, 0.02))
  var position = each(World.all).opening()
  while position.turn < 20 and not position.is_over() {
    var search = Search { outlook: Outlook(position) }
    choice = decide(position, skill, 1).choice
    chosen = search.branch(position, choice)
    score = minimax(edit search, chosen, turns_ahead - 1)
    for other in search.best_branches(position, first_beam) {
      expect minimax(edit search, other, turns_ahead - 1) <= score + whim
    }

    position = position.after(choice)
  }
}

test "Fierce wins most matches against Keen, over both sides of the board" {
  set_time_limit(120s)
  var wins = 0
  for world in World.all {
    for (side, seed) in [(Side.indigo, 0), (:indigo, 1), (:rust, 2), (:rust, 3)] {
      var position = world.opening()
      while not position.is_over() {
        skill: Skill = if position.mover() == side { :fierce } else { :keen }
        position = position.after(decide(position, skill, seed).choice)
      }

      if position.leader() == side { wins += 1 }
    }
  }

  expect wins > 6
}

test "it decides in any position that a match can reach, with any saved seed" (
  world: World,
  picks: List<u16>,
  seed: Int,
) {
  position = random_history(world, picks).position
  if position.is_over() { return }
  decision = decide(position, :gentle, seed)
  expect decision.positions_judged == decision.moves + decision.hatchings + 1
}
