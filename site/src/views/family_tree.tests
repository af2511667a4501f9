import test_tabs { BrowserTab, css, wait }
import ../helpers {
  gentles_choice, is_inside, least_line_height, load_on_desktop, play_match, window_of,
}
import ../rules/position { Play, Position }
import ../rules/worlds { World }

with test_tabs

// Plays a whole match, and waits for its trees to grow.
pub fn ending(world: World, choose: fn(Position) -> Play?) -> BrowserTab {
  tab = load_on_desktop(play_match(world, choose))
  tab.set_frame_rate(1)
  wait(12s)
  tab
}

fn expect_all_in_sight(tab: BrowserTab) {
  dialog = tab.bounding_box(css("dialog"))
  expect is_inside(dialog, window_of(1280, 850))
  for box in tab.bounding_boxes(css("dialog :is(header, .tree, .member, .key)")) {
    expect is_inside(box, dialog)
  }

  expect not tab.overflows_horizontally(css("dialog section"))
}

fn expect_no_overlap(tab: BrowserTab) {
  boxes = tab.bounding_boxes(css(".member, .band text"))
  for index, box in boxes { expect not boxes[..index].any(other => other.overlaps(box)) }
}

// The ages' names are on their sides.
fn expect_legible(tab: BrowserTab) {
  for box in tab.bounding_boxes(css(".member text")) { expect box.height >= least_line_height }
  for box in tab.bounding_boxes(css(".band text")) { expect box.width >= least_line_height }
}

test "five ages of both families open whole, and their labels can be read on a phone" {
  set_time_limit(120s)

  // Indigo leaves three eggs unhatched.
  tab = ending(:pangaea, position => {
    choice = gentles_choice(position)
    spare_eggs = if position.mover() == :indigo { position.age_index() - 2 } else { 0 }
    if choice?.mutation is not none and position.eggs(position.mover()) <= spare_eggs {
      none
    } else {
      choice
    }
  })

  expect tab.count(css(".indigo .member")) == 15 and tab.count(css(".rust .member")) == 18
  expect_all_in_sight(tab)
  expect_no_overlap(tab)
  expect_legible(tab)
  tab.resize(390, 800)
  wait(1s)
  expect_legible(tab)
}

pub type Shape = bare | broad | deep | full

// A broad family hatches from its oldest animal, and a deep one from its youngest.
pub fn grow_into(shape: Shape, position: Position) -> Play? {
  board = position.board
  hatchings = position.plays()
    .filter(play => play.mutation is not none)
    .sorted_by(play => -Int(board.land.ground(play.to)))
  hatching = match shape {
    :bare => return none
    :broad => hatchings.min_by(play => board.animal_at(play.from)?.id else panic("no parent"))
    :deep => hatchings.max_by(play => board.animal_at(play.from)?.id else panic("no parent"))
    :full => none
  }

  hatching else gentles_choice(position)
}

test "trees of every shape open whole, and in any window nothing overlaps or is too small to read" {
  set_time_limit(120s)
  shape = each(Shape.all)
  tab = ending(each(World.all), position => grow_into(shape, position))
  expect_all_in_sight(tab)
  for (width, height) in [(1280, 850), (820, 1100), (390, 800)] {
    tab.resize(width, height)
    wait(1s)
    expect_no_overlap(tab)
    expect_legible(tab)
    for side in ["indigo", "rust"] {
      tree = tab.bounding_box(css(".tree.{side}"))
      expect tab.bounding_boxes(css(".{side} .member")).all(box => is_inside(box, tree))
    }
  }
}
