import test_tabs { css, wait }
import ./helpers { egg, hatch_child, let_turns_pass, move_piece, square, squares_with, two_players }

with test_tabs

test "a nest is marked red only if that child could be taken there" {
  tab = two_players()
  for (from, to) in [("d1", "d2"), ("d7", "d6"), ("d2", "d3"), ("d6", "e5")] {
    move_piece(tab, from, to)
  }

  tab.click(square("d3"))
  expect squares_with(tab, ".risky") == ""
  tab.click(egg("smaller"))
  expect squares_with(tab, ".risky") == "d4 e4"
  expect tab.is_visible("Hatch on d4, peaks, in reach of an enemy")
}

test "a hint sets up a play, and the player makes it" {
  tab = two_players()
  let_turns_pass(tab, 19)
  tab.click("Hint")
  wait(1s)
  expect tab.count(css(".piece")) == 6
  tab.click(css(".hinted.target"))
  expect tab.is_visible("Rust wins, with 1 survivor to 0.")
}

test "a hint that comes after the turn is over is dropped" {
  tab = two_players()
  let_turns_pass(tab, 17)
  tab.click("Hint")
  let_turns_pass(tab, 1)
  wait(1s)
  expect tab.count(css(".hinted")) == 0
  expect tab.is_visible("Indigo to play. Pick one of your animals.")
}
