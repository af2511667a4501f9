// The whole match, as far as its latest turn. The browser saves it, and its tabs all share it.
import storage
import ../opponent/search { Skill }
import ../record { Record }
import ../rules/board { Side }
import ../rules/history { replay }
import ../rules/position { Play }
import ../rules/worlds { World }

var first_seed = new_seed()
live saved = storage.slot("match", Record { opponent: :gentle, seed: @first_seed })

pub live record = @saved.value
pub live history = replay(@record.world, @record.choices)
pub live position = @history.position
pub live turn = @position.turn

fn new_seed() -> Int { Random.below(1_000_000) }

// This replaces whatever is saved, even in a tab that has fallen behind.
pub fn start(world: World, opponent: Skill?, picked_side: Side) {
  side = if opponent is none { @record.side } else { picked_side }
  @saved.set(Record { world, opponent, side, seed: new_seed() })
}

// A frozen tab can miss what another has saved, and its change would erase that. So a tab that has
// fallen behind catches up instead, and this returns false.
pub fn save_or_catch_up(changed: Record) -> Bool {
  known = @record
  @saved.change(newest => {
    if newest != known { return false }
    newest = copy changed
    true
  })
}

// This is for a tab that has nothing to save. It only reads.
pub fn catch_up() { @saved.read_again() }

// The match with one more turn. None is a wait.
pub fn with_turn(choice: Play?) -> Record { @record.with_turn(@turn, choice) }
