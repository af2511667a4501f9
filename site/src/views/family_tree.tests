import test_tabs { BoundingBox, BrowserTab, css, wait }
import ../helpers { load_match }
import ../opponent/search { decide }
import ../rules/position { Play, Position }
import ../rules/worlds { World }

with test_tabs

// Plays a whole match, and waits for its trees to grow.
fn ending(world: World, choose: fn(Position) -> Play?) -> BrowserTab {
  var position = world.opening(), choices = List<Play?>()
  while not position.is_over() {
    choice = choose(position)
    position = position.after(choice)
    choices.push(choice)
  }

  tab = load_match(game.Record { world, opponent: none, choices })
  tab.set_frame_rate(1)
  tab.resize(1280, 850)
  wait(12s)
  tab
}

fn is_inside(inner: BoundingBox, outer: BoundingBox) -> Bool {
  outer.x <= inner.x <= outer.x + outer.width - inner.width
    and outer.y <= inner.y <= outer.y + outer.height - inner.height
}

fn expect_all_in_sight(tab: BrowserTab) {
  dialog = tab.bounding_box(css("dialog"))
  expect is_inside(dialog, BoundingBox { x: 0.0, y: 0.0, width: 1280.0, height: 850.0 })
  for box in tab.bounding_boxes(css("dialog :is(header, .tree, .member, .key)")) {
    expect is_inside(box, dialog)
  }

  expect not tab.overflows_horizontally(css("dialog section"))
}

fn expect_no_overlap(tab: BrowserTab) {
  boxes = tab.bounding_boxes(css(".member, .band text"))
  for index, box in boxes { expect not boxes[..index].any(other => other.overlaps(box)) }
}

// A line of 10-pixel type is about 11.5 high. The ages' names are on their sides.
fn expect_legible(tab: BrowserTab, labels: Str) {
  for box in tab.bounding_boxes(css(labels)) { expect min(box.width, box.height) >= 11.5 }
}

test "five ages of both families open whole, and their labels can be read on a phone" {
  set_time_limit(120s)

  // Indigo leaves three eggs unhatched.
  tab = ending(:pangaea, position => {
    choice = decide(position, :gentle, 1).choice
    spare_eggs = if position.mover() == :indigo { position.age_index() - 2 } else { 0 }
    if choice?.mutation is not none and position.eggs(position.mover()) <= spare_eggs {
      none
    } else {
      choice
    }
  })

  expect tab.count(css(".indigo .member")) == 15 and tab.count(css(".rust .member")) == 18
  expect_all_in_sight(tab)
  expect_no_overlap(tab)
  expect_legible(tab, ".tree text")
  tab.resize(390, 800)
  wait(1s)
  expect_legible(tab, ".tree text")
}
