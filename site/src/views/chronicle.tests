import test_tabs { BoundingBox, css, open_tab, wait }
import ../helpers {
  finished_match, go_to_turn, hatch_child, is_inside, let_turns_pass, load_match, move_piece,
  squares_with, two_players,
}

with test_tabs

test "the notes tell of each turn, and the board shows the latest" {
  tab = two_players()
  for (from, to) in [("d1", "d2"), ("d7", "d6"), ("d2", "d3")] { move_piece(tab, from, to) }
  hatch_child(tab, "d6", "smaller", "d5")
  move_piece(tab, "d3", "d4")
  let_turns_pass(tab, 1)
  move_piece(tab, "d4", "d5")
  expect tab.texts(css(".chronicle p"))[..4] == [
    "Indigo Brute took a Prowler on d5.",
    "Rust waited.",
    "Indigo Brute went from d3 to d4.",
    "Rust Prowler hatched on d5: smaller.",
  ]
  expect tab.attribute(css(".tracks path"), "d") == "M350 350L350 250"
  expect squares_with(tab, ".piece.rust") == "b7 d6 f7"
}

test "an age's toll is counted for each side, and the dead leave ghosts" {
  tab = two_players("Tethys")
  move_piece(tab, "d1", "d2")
  let_turns_pass(tab, 9)
  expect tab.texts(css(".toll")) == ["The Triassic ended. Indigo: 1 drowned. Rust: 2 drowned."]
  expect squares_with(tab, ".departed > ") == "b1 d7 f7"
}

test "the page says how much it searched, until the match moves on" {
  tab = open_tab("/")
  tab.click("Wait")
  wait(1s)

  // Its founders have 4, 5 and 4 dry neighbors, and each could hatch four kinds of child.
  expect tab.texts(css(".chronicle small"))
    == ["Rust weighed 13 moves and 52 hatchings, and judged 66 futures against the calendar."]
  tab.click("Wait")
  expect tab.count(css(".chronicle small")) == 0
}

const marked = css(".chronicle [aria-current=step]")

test "a note shows its turn, and the notes keep the whole match with that turn marked" {
  tab = load_match(finished_match())
  notes = tab.texts(css(".chronicle p"))
  triassic = "The Triassic ended. Indigo: 2 drowned. Rust: 2 drowned."
  tab.click(triassic)
  expect tab.is_visible("Looking back: turn 10 of 20.") and tab.count(css(".title-card")) == 0
  expect squares_with(tab, ".piece") == "b7 f1 g2"
  expect tab.texts(marked) == [triassic, "Rust waited."]
  for (note, turn) in [("Indigo Prowler hatched on g2: smaller.", 1), ("The match began.", 0)] {
    tab.press_in(note, "enter")
    expect tab.is_visible("Looking back: turn {turn} of 20.") and tab.texts(marked) == [note]
  }

  expect tab.texts(css(".chronicle p")) == notes and notes.size == 23
}

test "the notes scroll to the shown turn, and the page stays still" {
  set_time_limit(120s)
  tab = load_match(finished_match())
  tab.resize(390, 800)
  board = tab.bounding_box(css(".board"))
  for turn in [1, 19, 7, 1, 20] {
    go_to_turn(tab, turn)
    wait(500ms)
    note = tab.bounding_boxes(marked)[0]
    expect is_inside(
      BoundingBox { ..note, y: note.y + 1.0, height: note.height - 2.0 },
      tab.bounding_box(css("#notes")),
    )
    expect tab.bounding_box(css(".board")) == board
  }
}
