// The match that's being played, and the turn of it that this tab shows.
import storage
import ./opponent/search { Decision, Skill, decide }
import ./record { Record }
import ./rules/board { Side }
import ./rules/history { replay }
import ./rules/position { Play }
import ./rules/undo { last_turn_by_person }
import ./rules/worlds { World }
import ./searcher { Searcher }

var first_seed = new_seed()
live saved = storage.slot("match", Record { opponent: :gentle, seed: @first_seed })

pub live record = @saved.value
pub live whole_story = replay(@record.world, @record.choices)
pub live latest = @whole_story.position

// The match as far as the turn that the player went back to. It holds while the match has all of
// those turns, and more.
var bookmark: Record? = none

live shown_turn = match @bookmark {
  some(past) if @record.begins_with(past) => min(past.choices.size, @latest.turn)
  else => @latest.turn
}

pub live is_looking_back = @shown_turn < @latest.turn

// The match as far as the shown turn. Only the timeline and the field notes see beyond it.
pub live shown_record = @record.cut(@shown_turn).without_original()

pub live story = if @is_looking_back {
  replay(@shown_record.world, @shown_record.choices)
} else {
  @whole_story
}

pub live now = @story.position

// The turns that there were when the player last used the timeline, less any that have gone since.
var browsed: Record? = none

// This many turns are old news, and bring up no title card or ending.
pub live old_turns = if @is_looking_back {
  @latest.turn
} else {
  @browsed?.turns_in_common(@record) else 0
}

pub live is_opponents_turn = not @latest.is_over() and @latest.mover() == @record.pages_side()
pub live is_person_to_play = not @now.is_over() and @now.mover() != @record.pages_side()
pub live is_players_turn = @is_person_to_play and not @is_looking_back

live players_last_turn = last_turn_by_person(@now.turn, @record.pages_side())
pub live can_undo = not @is_looking_back and @players_last_turn is not none

// The player's last turn, and any that the page has taken since.
pub live recent_reports = @story.reports[(@players_last_turn else 0)..]

// In a trial, what the original did with the turn that the player has now.
pub live original_report = if @is_players_turn {
  @record.original_report(@latest.turn)
} else {
  none
}

live repeated = if @is_looking_back { none } else { @record.as_before() }
pub live can_repeat = @repeated is not none

// The page's latest search, and the record that it led to. It's shown only while that's current.
var searched: (Decision, Record)? = none

pub live last_search: Decision? = if @searched is some((decision, outcome)) and outcome == @record {
  decision
} else {
  none
}

fn new_seed() -> Int { Random.below(1_000_000) }

pub fn start(world: World, opponent: Skill?, picked_side: Side) {
  side = if opponent is none { @record.side } else { picked_side }
  @saved.set(Record { world, opponent, side, seed: new_seed() })
}

pub fn show(turn: Size) {
  @bookmark = if turn < @latest.turn { @record.cut(turn) } else { none }
  @browsed = @record.cut(@latest.turn)
}

// Turns that have gone are forgotten, so that they count as new if they're played again.
task follow_match {
  restart on @record

  if not @is_looking_back { @bookmark = none }
  @browsed = @record.cut(@old_turns)
}

// Takes the player's turn, if the rules allow it. None is a wait.
pub fn take_turn(choice: Play?) {
  if not @is_players_turn { return }
  if choice is some(play) and not @latest.allows(play) { return }
  _ = save(@record.with_turn(@latest.turn, choice))
}

pub fn repeat_original() {
  if @repeated is some(next) { _ = save(next) }
}

// A frozen tab can miss what another has saved. Then this catches up instead, and returns false.
fn save(changed: Record) -> Bool {
  known = @record
  @saved.change(newest => {
    if newest != known { return false }
    newest = copy changed
    true
  })
}

// Takes back the player's last turn, along with the page's reply to it.
pub fn undo() {
  if @can_undo and @players_last_turn is some(turn) { _ = save(@record.cut(turn)) }
}

pub fn try_from_here() {
  if @is_looking_back { _ = save(@record.tried_from(@now.turn)) }
}

pub fn back_to_original() {
  turn = @record.original?.tried_from else return
  if save(@record.without_trial()) { show(turn) }
}

pub fn keep_trial() { _ = save(@record.without_original()) }

// A tab that has fallen behind catches up, and returns false.
pub fn was_up_to_date() -> Bool { save(@record) }

pub fn catch_up() { @saved.read_again() }

task reply {
  run while @is_opponents_turn
  restart on @record

  // The player's own move is given time to play out.
  skill = @record.opponent else return
  await sleep(700ms)
  decision = await think(@record, skill)
  if save(@record.with_turn(@latest.turn, decision.choice)) { @searched = (decision, @record) }
}

// Chooses the turn that follows these. If the worker gives no answer, the search is made here.
pub fn think(so_far: Record, skill: Skill) -> Decision {
  if await Searcher.search(so_far, skill) is :ok(some(found)) { return found }
  decide(replay(so_far.world, so_far.choices).position, skill, so_far.seed)
}
