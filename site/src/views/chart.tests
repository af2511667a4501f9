import test_tabs { BrowserTab, css, wait }
import ../helpers {
  finished_match, go_to_turn, is_inside, let_turns_pass, load_match, load_on_desktop, load_on_phone,
  square, squares_with, two_players, waited, window_of,
}

with test_tabs

fn charted(tab: BrowserTab, side: Str) -> List<Int> {
  points = tab.attribute(css(".chart polyline.{side}"), "points") else panic("there's no line")
  var counts = List<Int>()
  for point in points.words() {
    height = point.strip_prefix("{counts.size},") else panic("a turn is out of place")
    counts.push(-(height.to_int() else panic("not a number")))
  }

  counts
}

test "the chart has both herds at every turn of the match, whichever is shown" {
  tab = load_match(finished_match())
  go_to_turn(tab, each(0, 10))
  expect charted(tab, "indigo") == [3] + List.filled(9, 4) + List.filled(10, 2) + [1]
  expect charted(tab, "rust") == List.filled(10, 3) + List.filled(10, 1) + [0]
  expect tab.texts(css(".stretch")) == ["Triassic", "Jurassic"]
  expect tab.texts(css(".scale span")) == ["4", "0"]
}

test "the chart grows with the match, and its slider follows" {
  tab = two_players()
  expect charted(tab, "rust") == [3] and tab.texts(css(".stretch")) == ["Triassic"]
  let_turns_pass(tab, 11)
  expect charted(tab, "rust").size == 12 and tab.count(css(".stretch")) == 2
  expect tab.value("Shown turn") == "11" and tab.bounding_box("Shown turn").width > 0.0
}

test "the keys move along the chart, and a step that reaches its end hands them over" {
  tab = load_match(finished_match())
  tab.press_in("First", "enter")
  expect tab.is_focused("Shown turn")
  for (key, turn) in [
    ("right", 1), ("right", 2), ("left", 1), ("end", 20), ("left", 19), ("home", 0),
  ] {
    tab.press(key)
    expect tab.is_visible("Looking back: turn {turn} of 20.") == (turn < 20)
  }

  expect tab.attribute("Shown turn", "aria-valuetext") == "Turn 0: Indigo 3, Rust 3"
}

test "a click or a touch on the chart shows the turn there, and marks it" {
  set_time_limit(120s)
  is_phone = each(false, true)
  record = finished_match().cut(16)
  tab = if is_phone { load_on_phone(record) } else { load_on_desktop(record) }
  plot = tab.bounding_box(css(".plot"))

  // The chart runs to the end of the Jurassic, which the match hasn't reached.
  for (place, turn) in [(1, 1), (10, 10), (0, 0), (15, 15), (19, 16)] {
    x = 1.0 + plot.width * F64(place) / 20.0
    if is_phone {
      tab.finger_down(css(".plot"), x, 30.0)
      tab.finger_up()
    } else {
      tab.point_at(css(".plot"), x, 30.0)
      tab.pointer_down()
      tab.pointer_up()
    }

    wait(500ms)
    expect tab.is_visible("Looking back: turn {turn} of 16.") == (turn < 16)
    mark = tab.bounding_box(css(".chart .shown"))
    expect (mark.x - plot.x - plot.width * F64(turn) / 20.0).abs() <= 2.0
  }

  if not is_phone { return }
  tab.finger_down(css(".plot"), plot.width * 0.8, 30.0)
  for share in [0.7, 0.5, 0.2] { tab.finger_move(css(".plot"), plot.width * share, 30.0) }
  tab.finger_up()
  wait(500ms)
  expect tab.is_visible("Looking back: turn 4 of 16.")
}

// How far across the chart a turn is.
fn place_of(tab: BrowserTab, turn: Int) -> F64 {
  tab.bounding_box(css(".plot")).width * F64(turn) / F64(10 * tab.count(css(".stretch")))
}

// Puts a finger on the chart at a turn, takes it through these offsets from there, and lifts it.
fn stroke(tab: BrowserTab, turn: Int, path: [(F64, F64)]) {
  x = place_of(tab, turn)
  tab.finger_down(css(".plot"), x, 30.0)
  for (across, down) in path { tab.finger_move(css(".plot"), x + across, 30.0 + down) }
  tab.finger_up()
  wait(500ms)
}

fn scroll_to_middle(tab: BrowserTab, part: Str) {
  tab.scroll_by(css(".board"), 0.0, tab.bounding_box(css(part)).y - 400.0)
}

fn page_top(tab: BrowserTab) -> F64 { tab.bounding_box(css(".page")).y }

test "a swipe from the chart only scrolls, and a tap or a sideways drag picks a turn" {
  set_time_limit(120s)
  tab = load_on_phone(waited(8))
  tab.click("Hint")
  wait(1s)
  (hint, picked) = (tab.texts(css(".prompt p")), squares_with(tab, "[aria-pressed=true]"))
  expect hint[0].starts_with("Hint: ") and picked != ""
  scroll_to_middle(tab, ".plot")
  top = page_top(tab)
  stroke(tab, 2, [(0.0, 200.0)])
  expect tab.value("Shown turn") == "8" and page_top(tab) > top
  expect tab.texts(css(".prompt p")) == hint and squares_with(tab, "[aria-pressed=true]") == picked

  stroke(tab, 2, [])
  expect tab.is_visible("Looking back: turn 2 of 8.")
  stroke(tab, 2, [(place_of(tab, 4), 0.0)])
  expect tab.is_visible("Looking back: turn 6 of 8.")
  stroke(tab, 2, [(0.0, -200.0)])
  expect tab.is_visible("Looking back: turn 6 of 8.") and tab.value("Shown turn") == "6"
}

test "a swipe from the chart just after the last turn leaves the ending to open" {
  set_time_limit(120s)
  tab = load_on_phone(waited(19))
  tab.click("Wait")
  stroke(tab, 4, [(0.0, -200.0)])
  expect tab.value("Shown turn") == "20"
  tab.set_frame_rate(2)
  wait(3s)
  expect tab.texts(css("dialog h2")) == ["A draw, with 0 survivors each."]
  tab.click("Play again")
  expect tab.is_visible("Begin") and tab.count(css("dialog footer p")) == 0
}

// The ways to scroll or zoom, and a touch that's interrupted.
type Gesture =
  | up
  | down
  | slanted
  | wobbly
  | bent
  | there_and_back
  | pinch
  | wide_pinch
  | interrupted
  | wheel

fn make(tab: BrowserTab, gesture: Gesture, target: Str, x: F64, y: F64) {
  if gesture == :wheel { return tab.scroll_by(target, 0.0, 80.0) }
  tab.finger_down(target, x, y)
  match gesture {
    :up => tab.finger_move(target, x, y - 120.0)
    :down => tab.finger_move(target, x, y + 60.0)
    :slanted => tab.finger_move(target, x + 40.0, y - 50.0)
    :wobbly => for (across, up) in [(12.0, 0.0), (12.0, 120.0)] {
      tab.finger_move(target, x + across, y - up)
    }
    :bent => for across in [0.0, 50.0] { tab.finger_move(target, x + across, y - 40.0) }
    :there_and_back => for up in [60.0, -60.0] { tab.finger_move(target, x, y - up) }
    :pinch | :wide_pinch => {
      // In a wide pinch, the other finger is off the part.
      below_top = tab.bounding_box(target).y + y - page_top(tab)
      gap = if gesture == :pinch { 0.0 } else { 90.0 }
      tab.finger_down(css(".page"), x + 20.0, below_top - gap, finger: 2)
      tab.finger_move(target, x + 45.0, y)
      tab.finger_up(finger: 2)
    }
    :interrupted | :wheel => return tab.cancel_touch()
  }

  tab.finger_up()
}

test "no way of scrolling, from any part of the page, changes the shown turn or anything else" {
  set_time_limit(120s)
  gesture = each(Gesture.all)
  tab = load_on_phone(waited(14))
  tab.set_frame_rate(4)
  go_to_turn(tab, each(7, 14))
  tab.tap(square("d1"))
  before = tab.screen()

  // On the chart, these are an early turn, the middle one, the latest and one that's still to come.
  for (part, share) in [
    (".plot", 0.1), (".plot", 0.35), (".plot", 0.7), (".plot", 0.85), (".board", 0.5),
    (".timeline .controls", 0.1), ("#notes", 0.5), (".herds", 0.5),
  ] {
    scroll_to_middle(tab, part)
    make(tab, gesture, css(part), tab.bounding_box(css(part)).width * share, 30.0)
    wait(500ms)
    expect tab.screen() == before
  }

  // The slider still hears the keys, and goes on from the shown turn.
  turn = tab.value("Shown turn").to_int() else panic("not a turn")
  tab.press_in("Shown turn", "left")
  expect tab.is_visible("Looking back: turn {turn - 1} of 14.")
}

test "the whole board and the timeline are in sight together, and a step moves neither" {
  set_time_limit(120s)
  (width, height) = each((1280, 850), (390, 800))
  window = window_of(width, height)
  tab = load_match(each(finished_match(), finished_match().tried_from(20)))
  tab.resize(width, height)
  parts = css(".board, .timeline")
  at_end = tab.bounding_boxes(parts)
  expect at_end.size == 2 and at_end.all(box => is_inside(box, window))
  for step in ["Back", "First", css("button[data-square=d1]")] {
    tab.click(step)
    expect tab.bounding_boxes(parts) == at_end and not tab.overflows_horizontally(css("html"))
  }
}
