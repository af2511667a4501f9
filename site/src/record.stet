// A match as it's saved. That's only its choices, and the rest is replayed from them.
import json { Json }
import ./opponent/search { Skill }
import ./rules/board { Side }
import ./rules/position { Play }
import ./rules/worlds { World }

pub data Record {
  world: World = :pangaea,
  // The skill with which the page plays, or none if two people share the screen.
  opponent: Skill?,
  // The player's side against the page. A match between friends only remembers it for the next.
  side: Side = :indigo,
  seed: Int = 0,
  choices: List<Play?> = [],
}

pub Record is Json

pub fn Record.pages_side(self) -> Side? {
  if @opponent is none { none } else { @side.other() }
}

// The match with only its first turns.
pub fn Record.cut(self, turns: Size) -> Record {
  require turns <= @choices.size

  Record { ..self, choices: @choices[..turns] }
}

// This drops any later choices, which the replay refused, so that they can't block the new one.
pub fn Record.with_turn(self, turns_taken: Size, choice: Play?) -> Record {
  require turns_taken <= @choices.size

  Record { ..self, choices: @choices[..turns_taken] + [choice] }
}
