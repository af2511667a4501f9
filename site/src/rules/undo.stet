// How far back Undo goes.
import ./board { Side }
import ./position { Turn }

// The latest turn that a person took, counting from 0. That's also how many turns Undo leaves. The
// page has no side if two people are playing.
pub fn last_turn_by_person(turns_taken: Turn, pages_side: Side?) -> Turn? {
  claim if result is some(turn) { turn < turns_taken and mover_on(turn) != pages_side }
  claim every turn in 0..turns_taken {
    if mover_on(turn) != pages_side { result is some(last) and turn <= last }
  }

  latest_mover: Side = if turns_taken % 2 == 1 { :indigo } else { :rust }
  Turn.of(turns_taken - (if latest_mover == pages_side { 2 } else { 1 }))
}

spec fn mover_on(turn: Int) -> Side {
  if turn % 2 == 0 { :indigo } else { :rust }
}
