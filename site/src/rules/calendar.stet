// The ages of a match, and the hardships that arrive at the end of each.
import ./body { Weight }
import ./land { Ground }

pub const age_count = 5
pub const rounds_per_age = 5

// A round is one turn for each side.
pub const turns_per_age = 2 * rounds_per_age
pub const last_turn = age_count * turns_per_age

pub data Age {
  name: Text,
  // All ground of this height or lower goes under water.
  flood: Ground,
  // The total size that each side's herd can feed.
  food: Size,
  // No single animal can feed a size greater than this.
  largest: Weight = 5,
  // Frost kills every animal that has only scales.
  has_frost: Bool = false,
}

pub type Calendar = List<Age> where it.size == age_count

// Each side gets this many at the start of an age, and can't save them for the next.
pub const eggs_per_age = 3
