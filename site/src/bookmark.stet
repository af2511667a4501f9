// A turn that a tab keeps in mind. Its number wouldn't be enough, since Undo or another tab can
// take turns back and play others in their place. So a bookmark keeps the turns that led to it.
import ./record { Record }

pub type Bookmark { so_far: Record }

pub fn Bookmark.new(record: Record, turn: Size) -> Bookmark {
  Bookmark { so_far: record.cut(turn) }
}

// The marked turn. It's none if a turn up to there was removed or replaced, or it's another match.
pub fn Bookmark.turn_in(self, record: Record) -> Size? {
  if record.begins_with(@so_far) { @so_far.choices.size } else { none }
}

// How many of the turns up to the mark are still as they were.
pub fn Bookmark.turns_left_in(self, record: Record) -> Size {
  @so_far.turns_in_common(record) else 0
}
