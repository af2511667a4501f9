// The match that's being played. Only its choices are stored, and the rest is replayed from them.
import worker
import ./opponent/search { Decision, Skill, decide }
import ./rules/history { replay }
import ./rules/position { Play, Position }

var choices = List<Play?>()
var seed = Random.below(1_000_000)

pub live story = replay(:pangaea, @choices)
pub live now = @story.position
pub live is_opponents_turn = not @now.is_over() and @now.mover() == :rust
pub live is_players_turn = not @now.is_over() and not @is_opponents_turn

// Takes the player's turn, if the rules allow it. None is a wait.
pub fn take_turn(choice: Play?) {
  if not @is_players_turn { return }
  if choice is some(play) and not @now.allows(play) { return }
  @choices.push(choice)
}

task reply {
  run while @is_opponents_turn

  // The player's own move is given time to play out.
  await sleep(700ms)
  decision = await think(@now, :gentle, @seed)
  @choices.push(decision.choice)
}

// Searches in a worker so that the page stays lively, or here if no worker can be loaded.
fn think(position: Position, skill: Skill, luck: Int) -> Decision {
  found = await worker.run(() => decide(position, skill, luck))
  found else decide(position, skill, luck)
}
