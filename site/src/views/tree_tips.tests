import test_tabs { css, role, wait }
import ../helpers {
  finished_match, is_inside, load_match, load_on_phone, save_elsewhere, window_of,
}
import ../record { Record }
import ../rules/helpers as rule_helpers { move, waits }
import ./families { dwindling_line, short_match }
import ./family_tree { Shape, ending, grow_into }

with test_tabs

test "a founder's traits and fate can be read from the keyboard" {
  tab = short_match()
  wait(6s)
  tab.press_in("Play again", "tab")
  wait(1s)
  expect tab.texts(role(:tooltip)) == ["Brute (size 4, stride 1, scales): drowned"]
}

const phone = window_of(390, 800)
const prowler = "Prowler (size 3, stride 1, scales): alive"

test "a tap shows one animal's traits and fate, until a tap elsewhere" {
  set_time_limit(120s)
  tab = load_on_phone(finished_match())
  tab.set_frame_rate(4)
  wait(6s)
  tab.tap(role(:img, prowler))
  wait(3s)
  expect tab.texts(role(:tooltip)) == [prowler]
  expect is_inside(tab.bounding_box(role(:tooltip)), phone)
  tab.tap(css(".rust .member:nth-child(1 of .member)"))
  wait(1s)
  expect tab.texts(role(:tooltip)) == ["Brute (size 4, stride 1, scales): drowned"]
  tab.tap(css("dialog h2"))
  wait(1s)
  expect tab.count(role(:tooltip)) == 0
}

test "with a mouse and a touch screen, the one that was used last has the words" {
  set_time_limit(120s)
  tab = load_match(finished_match())
  tab.set_frame_rate(4)
  wait(6s)
  tab.tap(role(:img, prowler))
  tab.hover(css(".indigo .member:nth-child(1 of .member)"))
  wait(1s)
  expect tab.texts(role(:tooltip)) == ["Brute (size 4, stride 1, scales): drowned"]
  tab.tap(role(:img, prowler))
  wait(1s)
  expect tab.texts(role(:tooltip)) == [prowler]

  // They go with the trees.
  tab.point_at(css("dialog h2"), 1.0, 1.0)
  tab.press_in("Back to the board", "enter")
  tab.press_in("Family trees", "enter")
  wait(3s)
  expect tab.count(role(:tooltip)) == 0
}

test "a tapped animal's words stay and keep true while the match goes on and the trees regrow" {
  set_time_limit(120s)
  tab = load_on_phone(dwindling_line(1))
  tab.set_frame_rate(10)
  tab.tap("Family trees")
  wait(2s)
  tab.tap(role(:img, prowler))
  wait(200ms)
  save_elsewhere(tab, dwindling_line(2))
  for _ in 0..15 {
    wait(100ms)
    expect tab.texts(role(:tooltip)) == [prowler]
    expect is_inside(tab.bounding_box(role(:tooltip)), phone)
  }

  // The plains flood as the Cretaceous ends, and Rust has died out by then unless it moves.
  choices = dwindling_line(2).choices + [none, move("d7", "d6")] + waits(24)
  save_elsewhere(tab, Record { opponent: none, choices })
  wait(2s)
  expect tab.texts(role(:tooltip)) == ["Prowler (size 3, stride 1, scales): drowned"]
}

fn member(side: Str, number: Int) -> Text { css(".{side} .member:nth-child({number} of .member)") }

test "in trees that scroll, a tap on any animal shows its own words, whole on the screen" {
  set_time_limit(120s)
  (shape, width, height) = each((Shape.broad, 320, 568), (Shape.full, 390, 800))
  window = window_of(width, height)
  tab = ending(:pangaea, position => grow_into(shape, position))
  tab.resize(width, height)
  wait(1s)
  for side in ["indigo", "rust"] {
    for number in 1..=tab.count(css(".{side} .member")) {
      tab.tap(member(side, number))
      wait(1s)
      expect tab.texts(role(:tooltip)) == [tab.name_of(member(side, number))]
      expect is_inside(tab.bounding_box(role(:tooltip)), window)
      expect not tab.overflows_horizontally(role(:tooltip))
    }
  }
}

test "a swipe from an animal scrolls the trees either way, and shows no words" {
  set_time_limit(120s)
  (across, down) = each((-60.0, 0.0), (0.0, -60.0))
  tab = ending(:pangaea, position => grow_into(:broad, position))
  tab.resize(320, 568)
  wait(1s)
  before = tab.bounding_box(member("indigo", 1))
  dialog = tab.bounding_box(css("dialog"))
  (x, y) = (before.x + before.width / 2.0 - dialog.x, before.y + before.height / 2.0 - dialog.y)
  tab.finger_down(css("dialog"), x, y)
  tab.finger_move(css("dialog"), x + across, y + down)
  tab.finger_up()
  wait(1s)
  after = tab.bounding_box(member("indigo", 1))
  expect (after.x < before.x, after.y < before.y) == (across < 0.0, down < 0.0)
  expect tab.count(role(:tooltip)) == 0
}
