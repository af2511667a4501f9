import test_tabs { open_tab, wait }
import ./helpers { begin, egg, move_piece, square, squares_with, two_players }

with test_tabs

const opening = "b1 b7 d1 d7 f1 f7"

test "two friends take turns, and a reload keeps their match" {
  tab = two_players("Tethys")
  move_piece(tab, "d1", "d2")
  tab.reload()
  wait(5s)
  expect tab.is_visible("Rust to play. Pick one of your animals.") and tab.is_visible("d4, water")
  move_piece(tab, "d7", "d6")
  expect squares_with(tab, ".piece") == "b1 b7 d2 d6 f1 f7"
  tab.click("Undo")
  expect squares_with(tab, ".piece") == "b1 b7 d2 d7 f1 f7"
}

test "Undo takes back the player's turn, before, during or after the page's search" {
  tab = open_tab("/")
  move_piece(tab, "d1", "d2")
  wait(each(0ms, 705ms, 2s))
  tab.click("Undo")
  wait(5s)
  expect squares_with(tab, ".piece") == opening and tab.is_disabled("Undo")
}

test "a new match isn't touched by a reply that was meant for the old one" {
  tab = open_tab("/")
  move_piece(tab, "d1", "d2")
  begin(tab, "Gondwana", "Keen")
  wait(5s)
  expect squares_with(tab, ".piece") == opening and tab.is_visible("a2, peaks")
}

test "canceling a new match keeps the old one" {
  tab = two_players()
  move_piece(tab, "d1", "d2")
  for button in ["New match", "Tethys", "Cancel"] { tab.click(button) }
  expect squares_with(tab, ".piece.indigo") == "b1 d2 f1" and tab.is_visible("d4, peaks")
}

test "two tabs share a match, and the page replies once though both are thinking" {
  (first, second) = (open_tab("/"), open_tab("/"))
  second.click(square("b1"))
  second.click(egg("smaller"))
  move_piece(first, "d1", "d2")
  wait(5s)
  expect squares_with(first, ".piece") == squares_with(second, ".piece")
  expect second.is_visible("Move your Brute, or choose a child to hatch.")
  second.click("Undo")
  expect second.is_disabled("Undo")
}

test "a saved match that breaks the rules is played on from its last legal turn" {
  tab = open_tab("/")
  leap = `{"from":{"column":3,"row":0},"to":{"column":3,"row":4}}`
  tab.store(:local, "match", each("\{\"choices\":[{leap}]}", "nonsense"))
  tab.reload()
  expect squares_with(tab, ".piece") == opening
  move_piece(tab, "d1", "d2")
  expect squares_with(tab, ".piece.indigo") == "b1 d2 f1"
}

test "a match can be played when it can't be saved" {
  tab = two_players()
  tab.set_storage_full(true)
  move_piece(tab, "d1", "d2")
  move_piece(tab, "d7", "d6")
  expect squares_with(tab, ".piece") == "b1 b7 d2 d6 f1 f7"
}
