import ../rules/helpers { hatch, random_history }
import ../rules/history { replay }
import ../rules/worlds { World }

// The middle founder has two children, and the first of those has one in the next age.
fn sample() -> List<Life> {
  replay(:pangaea, [
    hatch("d1", :smaller, "d2"), none, hatch("d1", :bigger, "e2"), none, none, none, none, none,
    none, none, hatch("d2", :smaller, "d3"),
  ]).lives
}

test "a parent is centered over its children" {
  places = lay_out(sample(), :indigo).map(twig => (twig.across * 12.0, twig.row))
  expect places == [(1.0, 0), (6.0, 0), (11.0, 0), (5.0, 1), (7.0, 2), (5.0, 3)]
}

test "an age has a row for each hatching, and at least two" {
  expect strata(sample(), 3).map(it => (it.first_row, it.rows)) == [(1, 2), (3, 2), (5, 2)]
  triplets = replay(:pangaea, [
    hatch("d1", :smaller, "c2"), none, hatch("d1", :smaller, "d2"), none,
    hatch("d1", :smaller, "e2"),
  ]).lives
  expect strata(triplets, 2).map(it => (it.first_row, it.rows)) == [(1, 3), (4, 2)]
}

test "the longest line runs from a founder to its furthest descendant" {
  expect longest_line(sample(), :indigo).map(body => body.size) == [4, 3, 2]
  expect longest_line(sample(), :rust).size == 1
}

test "every animal has a place of its own, below its parent" (
  world: World,
  picks: [u16; 50],
  side: Side,
) {
  lives = random_history(world, picks).lives
  twigs = lay_out(lives, side)
  expect twigs.map(twig => twig.life) == lives.filter(life => life.side == side)
  for index, twig in twigs {
    for elder in twigs[..index] {
      expect if twig.life.parent is none {
        elder.across < twig.across
      } else {
        elder.row < twig.row
      }
    }
  }
}
