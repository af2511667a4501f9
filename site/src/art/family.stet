// Lays out a family tree. Time runs down the page, and each hatching has a row of its own.
import ../rules/board { Side }
import ../rules/body { Body }
import ../rules/calendar { turns_per_age }
import ../rules/history { Life }

// `across` runs from 0 at the left edge of the tree to 1 at the right.
pub data Twig { life: Life, across: F64, row: Int }

// The rows that belong to one age. Both sides have the same, so that their trees line up.
pub data Stratum { key age_index: Int, first_row: Int, rows: Int }

fn age_of(life: Life) -> Int { (life.born - 1).floor_div(turns_per_age) }

fn born_in(lives: [Life], side: Side, age_index: Int) -> List<Life> {
  lives.filter(life => life.side == side and age_of(life) == age_index)
}

// Row 0 is the founders', and comes before the first age. An age needs two rows to hold its name.
pub fn strata(lives: [Life], ages: Int) -> List<Stratum> {
  var found = List<Stratum>(), first_row = 1
  for age_index in 0..ages {
    most = max(born_in(lives, :indigo, age_index).size, born_in(lives, :rust, age_index).size)
    rows = max(2, most)
    found.push(Stratum { age_index, first_row, rows })
    first_row += rows
  }

  found
}

fn row_of(lives: [Life], life: Life) -> Int {
  stratum = strata(lives, age_of(life) + 1).last() else return 0
  stratum.first_row + born_in(lives, life.side, age_of(life)).count(other => other.id < life.id)
}

// The number of columns. Each line that ends without a child has one to itself. The founders share
// a row, so an empty one keeps their families apart.
pub fn breadth(lives: [Life], side: Side) -> Int {
  family = lives.filter(life => life.side == side)
  gaps = family.count(life => life.parent is none) - 1
  gaps + family.count(life => not family.any(other => other.parent == life.id))
}

// The twigs are in the order of birth.
pub fn lay_out(lives: [Life], side: Side) -> List<Twig> {
  var twigs = List<Twig>(), column = 0
  for life in lives.filter(it => it.side == side and it.parent is none) {
    column = place(edit twigs, lives, life, column) + 1
  }

  twigs.sorted_by(twig => twig.life.id)
}

// Centers an animal over its descendants, and returns the first column that they leave free.
fn place(edit twigs: List<Twig>, lives: [Life], life: Life, first_column: Int) -> Int {
  var column = first_column
  for child in lives.filter(it => it.parent == life.id) {
    column = place(edit twigs, lives, child, column)
  }

  end = max(column, first_column + 1)
  across = F64(first_column + end) / 2.0 / F64(breadth(lives, life.side))
  twigs.push(Twig { life, across, row: row_of(lives, life) })
  end
}

// The bodies along a side's longest line of descent, beginning with its founder.
pub fn longest_line(lives: [Life], side: Side) -> List<Body> {
  lines = lives.filter(life => life.side == side).map(life => ancestry(lives, life))
  lines.max_by(line => line.size) else []
}

fn ancestry(lives: [Life], life: Life) -> List<Body> {
  parent = life.parent else return [life.body]
  ancestry(lives, lives[parent]) + [life.body]
}
