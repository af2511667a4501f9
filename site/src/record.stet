// A match as it's saved. That's only its choices, and the rest is replayed from them.
import json { Json }
import ./opponent/search { Skill }
import ./rules/board { Side }
import ./rules/history {
  Report, carries_out, position_at, replay, replaying_the_first_turns_gives_the_position_then,
}
import ./rules/position { Play, Turn, is_allowed }
import ./rules/repeat { repeat }
import ./rules/undo { last_turn_by_person }
import ./rules/worlds { World }

pub data Record {
  world: World = :pangaea,
  // The skill with which the page plays, or none if two people share the screen.
  opponent: Skill?,
  // The player's side against the page. A match between friends only remembers it for the next.
  side: Side = :indigo,
  seed: Int = 0,
  choices: List<Play?> = [],
  // If the choices are a trial, this is the match that was set aside for it.
  original: Original? = none,
}

pub Record is Json

pub data Original { choices: List<Play?>, tried_from: Turn }
pub Original is Json

pub fn Record.pages_side(self) -> Side? {
  if @opponent is none { none } else { @side.other() }
}

// Whether a person has taken a turn, and the match isn't over.
pub fn Record.is_in_progress(self) -> Bool {
  position = replay(@world, @choices).position
  not position.is_over() and last_turn_by_person(position.turn, @pages_side()) is not none
}

// The match with only its first turns.
pub fn Record.cut(self, turns: Size) -> Record {
  require turns <= @choices.size
  claim result.choices == @choices[..turns] and result.original == @original
  claim is_same_match(result, self)

  Record { ..self, choices: @choices[..turns] }
}

// This drops any later choices, which the replay refused, so that they can't block the new one.
pub fn Record.with_turn(self, turns_taken: Turn, choice: Play?) -> Record {
  require turns_taken <= @choices.size
  claim result.choices == @choices[..turns_taken] + [choice] and result.original == @original
  claim is_same_match(result, self)

  Record { ..self, choices: @choices[..turns_taken] + [choice] }
}

// How many turns the two share before they part. It's none if they're different matches.
pub fn Record.turns_in_common(self, other: Record) -> Size? {
  claim (result is not none) == is_same_match(self, other)
  claim if result is some(count) {
    count <= min(@choices.size, other.choices.size)
      and (every turn in 0..count { @choices[turn] == other.choices[turn] })
      and (count == min(@choices.size, other.choices.size)
        or @choices[count] != other.choices[count])
  }

  if (@world, @opponent, @side, @seed) != (other.world, other.opponent, other.side, other.seed) {
    return none
  }

  most = min(@choices.size, other.choices.size)
  for turn in 0..most {
    if @choices[turn] != other.choices[turn] { return turn }
  }

  most
}

// Whether this is the same match, with none of those turns removed or replaced.
pub fn Record.begins_with(self, start: Record) -> Bool {
  claim result
    == (is_same_match(self, start)
      and every turn, choice in start.choices { turn < @choices.size and @choices[turn] == choice })

  @turns_in_common(start) == start.choices.size
}

// A trial from this turn. Within a trial, that only cuts it.
pub fn Record.tried_from(self, turn: Turn) -> Record {
  require turn <= @choices.size
  claim is_same_match(result, self) and result.choices == @choices[..turn]
  claim result.original is some(original) and match @original {
    some(earlier) => original == earlier
    none => original.choices == @choices and original.tried_from == turn
  }

  Record { ..@cut(turn), original: @original else Original { choices: @choices, tried_from: turn } }
}

// The original of a trial, and any other match as it is.
pub fn Record.without_trial(self) -> Record {
  Record { ..self, choices: @original?.choices else @choices, original: none }
}

pub fn Record.without_original(self) -> Record {
  claim is_same_match(result, self) and result.choices == @choices and result.original is none

  Record { ..self, original: none }
}

// What happened in the original after this many turns, if this is a trial and it went on that long.
pub fn Record.original_report(self, turns_taken: Turn) -> Report? {
  claim (result is not none)
    == (@original is some(original)
      and turns_taken < replay(@world, original.choices).position.turn)
  claim if result is some(report) and @original is some(original) {
    then = position_at(@world, original.choices, turns_taken)
    carries_out(then, original.choices[turns_taken], report.deed)
  }

  original = try @original
  replay(@world, original.choices).reports.get(turns_taken)
}

// The trial once a person has repeated the original's next turn, or none if they can't.
pub fn Record.as_before(self) -> Record? {
  // It adds one turn, which is never the page's and never breaks the rules.
  spec now = replay(@world, @choices).position
  spec is_persons_turn = @opponent is none or now.turn % 2 == Int(@side == :rust)
  claim if result is some(next) {
    next.choices.last() is some(choice)
      and next.choices == @choices[..now.turn] + [choice]
      and is_persons_turn
      and is_allowed(now, choice)
      and @original_report(now.turn) is some(report)
      and carries_out(now, choice, report.deed)
  }

  claim if result is some(next) { is_same_match(next, self) and next.original == @original }

  // It's there whenever a person could take that turn by hand.
  claim every choice: Play? {
    if is_persons_turn
        and is_allowed(now, choice)
        and @original_report(now.turn) is some(report)
        and carries_out(now, choice, report.deed) {
      result == @with_turn(now.turn, choice)
    }
  }

  if @original is none { return none }
  position = replay(@world, @choices).position
  if position.mover() == @pages_side() { return none }
  report = try @original_report(position.turn)
  found = try repeat(position, report.deed)
  @with_turn(position.turn, found.choice)
}

spec fn is_same_match(a: Record, b: Record) -> Bool {
  a.world == b.world and a.opponent == b.opponent and a.side == b.side and a.seed == b.seed
}

// All that can happen in a trial. Each has the number of turns that it keeps.
pub type Change = play(Turn, Play?) | undo(Turn) | try_again(Turn)

spec fn after_changes(trial: Record, changes: [Change]) -> Record {
  last = changes.last() else return trial
  before = after_changes(trial, changes[..changes.size - 1])
  match last {
    :play(turns, choice) if turns <= before.choices.size => before.with_turn(turns, choice)
    :undo(turns) if turns <= before.choices.size => before.cut(turns)
    :try_again(turn) if turn <= before.choices.size => before.tried_from(turn)
    else => before
  }
}

pub proof fn no_trial_changes_its_original(original: Record, turn: Turn, changes: [Change]) {
  require original.original is none and turn <= original.choices.size

  spec trial = after_changes(original.tried_from(turn), changes)
  claim trial.without_trial() == original and trial.original?.tried_from == turn

  if changes.size > 0 {
    no_trial_changes_its_original(original, turn, changes[..changes.size - 1])
  }
}

// Each press gives the original's next turn, so pressing for every turn gives the whole of it.
pub proof fn with_a_friend_as_before_follows_the_original(
  trial: Record,
  original: Original,
  turn: Turn,
) {
  require trial.opponent is none and trial.original == original
  require turn < replay(trial.world, original.choices).position.turn
  require trial.choices == original.choices[..turn]
  claim trial.as_before() == Record { ..trial, choices: original.choices[..turn + 1] }

  replaying_the_first_turns_gives_the_position_then(trial.world, original.choices, turn)
}
