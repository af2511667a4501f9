// Doing again what was done in another line of the match.
import ./body { Mutation }
import ./history { Deed, carries_out }
import ./position { Play, Position, is_allowed }

// A turn to take. None is a wait.
pub data Repeat { choice: Play? }

// This goes by squares, so another animal may do the deed. It's none if the rules don't allow that.
pub fn repeat(position: Position, deed: Deed) -> Repeat? {
  claim if result is some(found) {
    is_allowed(position, found.choice) and carries_out(position, found.choice, deed)
  }

  claim every choice: Play? {
    if is_allowed(position, choice) and carries_out(position, choice, deed) {
      result == Repeat { choice }
    }
  }

  if position.is_over() { return none }
  play = match deed {
    :waited => return Repeat { choice: none }
    :moved(animal, to) => Play { from: animal.square, to }
    :took(hunter, prey) => Play { from: hunter.square, to: prey.square }
    :hatched(parent, _, child) => {
      // A parent with other traits needs another step to reach the same child, and may have none.
      body = try position.board.animal_at(parent.square)?.body
      mutation = try Mutation.all.first_where(it => body.child(it) == child.body)
      Play { from: parent.square, to: child.square, mutation }
    }
  }

  if position.allows(play) { Repeat { choice: play } } else { none }
}
