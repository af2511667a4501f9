// The opponent's search. Moves and hatchings are branches of one tree, and compete at every level.
import json { Json }
import random
import ../rules/position { Play, Position, is_allowed }
import ./outlook { Outlook }

// `depth` is in turns. `whim` is the most that chance adds to the score of a play.
pub table Skill | depth: Int | whim: F64 {
  gentle        | 1          | 0.6
  keen          | 2          | 0.1
  fierce        | 4          | 0.02
}

pub Skill is Json

// A turn can have hundreds of plays. All are judged, and only the best few are followed further.
const first_beam = 12
const later_beam = 5

pub data Decision {
  // None is a wait.
  choice: Play?,
  moves: Int,
  hatchings: Int,
  positions_judged: Int,
}

type Search { outlook: Outlook, positions_judged: Int = 0 }

// A play, where it leads, and how good that looks at a glance to the side that made it.
type Branch { choice: Play?, position: Position, score: F64 }

pub fn decide(position: Position, skill: Skill, seed: Int) -> Decision {
  require not position.is_over()
  claim is_allowed(position, result.choice)

  var search = Search { outlook: Outlook(position) }
  var rng = random.stream(seed, position.turn)
  var choice: Play? = none, best = -F64.max_value()
  for branch in search.best_branches(position, first_beam) {
    whim = rng.float() * skill.whim
    score = search.follow(branch, skill.depth - 1, best - whim, F64.max_value())
    if score > best - whim { (choice, best) = (branch.choice, score + whim) }
  }

  plays = position.plays()
  moves = plays.count(play => play.mutation is none)
  Decision {
    choice,
    moves,
    hatchings: plays.size - moves,
    positions_judged: search.positions_judged,
  }
}

fn Search.branch(edit self, from: Position, choice: Play?) -> Branch {
  claim result.choice == choice

  @positions_judged += 1
  position = from.after(choice)
  score = -@outlook.judge(position)
  Branch { choice, position, score }
}

fn Search.best_branches(edit self, position: Position, most: Size) -> List<Branch> {
  claim every branch in result { is_allowed(position, branch.choice) }

  var branches = List<Branch>()
  for play in position.plays() { branches.push(@branch(position, play)) }
  branches.push(@branch(position, none))
  branches.sort_with((a, b) => a.score > b.score)
  branches.truncate(most)
  branches
}

// The branch's score against the best replies, by alpha-beta search. It's exact only between `low`
// and `high`, since outside those one side already has something better.
fn Search.follow(edit self, branch: Branch, depth: Int, low: F64, high: F64) -> F64 {
  if depth == 0 or branch.position.is_over() { return branch.score }

  var score = high
  for reply in @best_branches(branch.position, later_beam) {
    score = min(score, -@follow(reply, depth - 1, -score, -low))
    if score <= low { break }
  }

  score
}
