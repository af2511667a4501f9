// The match that's being played.
import storage
import ./opponent/search { Decision, Skill, decide }
import ./record { Record }
import ./rules/board { Side }
import ./rules/history { replay }
import ./rules/position { Play }
import ./rules/undo { last_turn_by_person }
import ./rules/worlds { World }
import ./searcher { Searcher }

var first_seed = new_seed()
live saved = storage.slot("match", Record { opponent: :gentle, seed: @first_seed })

pub live record = @saved.value
pub live story = replay(@record.world, @record.choices)
pub live now = @story.position

pub live is_opponents_turn = not @now.is_over() and @now.mover() == @record.pages_side()
pub live is_players_turn = not @now.is_over() and not @is_opponents_turn

live players_last_turn = last_turn_by_person(@now.turn, @record.pages_side())
pub live has_player_taken_turn = @players_last_turn is not none

// The player's last turn, and any that the page has taken since.
pub live recent_reports = @story.reports[(@players_last_turn else 0)..]

// The page's latest search, and the record that it led to. It's shown only while that's current.
var searched: (Decision, Record)? = none

pub live last_search: Decision? = if @searched is some((decision, outcome)) and outcome == @record {
  decision
} else {
  none
}

fn new_seed() -> Int { Random.below(1_000_000) }

pub fn start(world: World, opponent: Skill?, picked_side: Side) {
  side = if opponent is none { @record.side } else { picked_side }
  @saved.set(Record { world, opponent, side, seed: new_seed() })
}

// Takes the player's turn, if the rules allow it. None is a wait.
pub fn take_turn(choice: Play?) {
  if not @is_players_turn { return }
  if choice is some(play) and not @now.allows(play) { return }
  _ = save(@record.with_turn(@now.turn, choice))
}

// A frozen tab can miss what another has saved. Then this catches up instead, and returns false.
fn save(changed: Record) -> Bool {
  shown = @record
  @saved.change(newest => {
    if newest != shown { return false }
    newest = copy changed
    true
  })
}

// Takes back the player's last turn, along with the page's reply to it.
pub fn undo() {
  turn = @players_last_turn else return
  _ = save(@record.cut(turn))
}

task reply {
  run while @is_opponents_turn
  restart on @record

  // The player's own move is given time to play out.
  skill = @record.opponent else return
  await sleep(700ms)
  decision = await think(skill)
  if save(@record.with_turn(@now.turn, decision.choice)) { @searched = (decision, @record) }
}

// Chooses a play for the present turn. If the worker gives no answer, the search is made here.
pub fn think(skill: Skill) -> Decision {
  (position, seed) = (@now, @record.seed)
  if await Searcher.search(@record, skill) is :ok(some(found)) { return found }
  decide(position, skill, seed)
}
