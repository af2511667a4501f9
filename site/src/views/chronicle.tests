import test_tabs { css, open_tab, wait }
import ../helpers { hatch_child, let_turns_pass, move_piece, squares_with, two_players }

with test_tabs

test "the notes tell of each turn, and the board shows the latest" {
  tab = two_players()
  for (from, to) in [("d1", "d2"), ("d7", "d6"), ("d2", "d3")] { move_piece(tab, from, to) }
  hatch_child(tab, "d6", "smaller", "d5")
  move_piece(tab, "d3", "d4")
  let_turns_pass(tab, 1)
  move_piece(tab, "d4", "d5")
  expect tab.texts(css(".chronicle p"))[..4] == [
    "Indigo Brute took a Prowler on d5.",
    "Rust waited.",
    "Indigo Brute went from d3 to d4.",
    "Rust Prowler hatched on d5: smaller.",
  ]
  expect tab.attribute(css(".tracks path"), "d") == "M350 350L350 250"
  expect squares_with(tab, ".piece.rust") == "b7 d6 f7"
}

test "an age's toll is counted for each side, and the dead leave ghosts" {
  tab = two_players("Tethys")
  move_piece(tab, "d1", "d2")
  let_turns_pass(tab, 9)
  expect tab.texts(css(".toll")) == ["The Triassic ended. Indigo: 1 drowned. Rust: 2 drowned."]
  expect squares_with(tab, ".departed > ") == "b1 d7 f7"
}

test "the page says how much it searched, until the match moves on" {
  tab = open_tab("/")
  tab.click("Wait")
  wait(1s)

  // Its founders have 4, 5 and 4 dry neighbors, and each could hatch four kinds of child.
  expect tab.texts(css(".chronicle small"))
    == ["Rust weighed 13 moves and 52 hatchings, and judged 66 futures against the calendar."]
  tab.click("Wait")
  expect tab.count(css(".chronicle small")) == 0
}
