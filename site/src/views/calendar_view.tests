import test_tabs { css }
import ../helpers { hatch_child, let_turns_pass, move_piece, square, squares_with, two_players }

with test_tabs

test "the calendar posts each age's terms" {
  tab = two_players()
  expect List.filled_by(5, index => tab.texts(css(".era-{index} .terms > span")).join("; ")) == [
    "24 food for each herd",
    "Floods the marsh; 22 food for each herd",
    "Floods the plains; Sizes over 4 starve; 20 food for each herd",
    "Scales freeze; Sizes over 3 starve; 18 food for each herd",
    "Floods the hills; Scales freeze; Sizes over 2 starve; 16 food for each herd",
  ]
}

test "each age's map shows the land that it leaves" {
  tab = two_players()
  expect List.filled_by(5, index => tab.count(css(".era-{index} .sunk"))) == [0, 1, 2, 2, 3]
}

test "it counts down each side's turns" {
  tab = two_players()
  let_turns_pass(tab, 3)
  expect tab.texts(css(".era-0 .countdown")) == ["4 turns left"]
  let_turns_pass(tab, 6)
  expect tab.texts(css(".era-0 .countdown")) == ["Last turn"]
  let_turns_pass(tab, 1)
  expect tab.texts(css(".era-1 .countdown")) == ["5 turns left"]
    and tab.is_disabled(css(".age.era-0"))
}

test "the animals that are warned of a flood are the ones that it takes" {
  tab = two_players()
  move_piece(tab, "d1", "d2")
  move_piece(tab, "f7", "f6")
  expect tab.count(css(".piece .cause")) == 0 and tab.count(css(".sinking")) == 0
  let_turns_pass(tab, 17)
  expect squares_with(tab, ".piece:has(.drowned)") == "b1 b7 d7 f1"
  expect tab.count(css(".sinking")) == 1 and tab.count(css(".sinking.marsh")) == 1
  tab.click(square("b7"))
  expect tab.is_visible("Drowns as the Jurassic ends, as things stand.")
  let_turns_pass(tab, 1)
  expect squares_with(tab, ".piece") == "d2 f6"
  expect tab.count(css(".board .sunk")) == 1 and tab.is_visible("b1, water")
}

test "a later age can be previewed, until the next turn" {
  tab = two_players()
  move_piece(tab, "d1", "d2")
  let_turns_pass(tab, 1)
  hatch_child(tab, "d2", "more_plumage", "d3")
  let_turns_pass(tab, 1)
  hatch_child(tab, "d2", "smaller", "c3")
  tab.click(css(".age.era-3"))
  expect tab.is_visible("Looking ahead to the end of the Impact.")
  expect squares_with(tab, ".piece:has(.frozen)") == "c3"
  expect squares_with(tab, ".piece:has(.starved)") == "d3"
  let_turns_pass(tab, 1)
  expect tab.count(css(".piece .cause")) == 0
}
