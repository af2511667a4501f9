import test_tabs { open_tab, wait }
import ../helpers { load_match, move_piece, opening, saved_match, squares_with }
import ../record { Record }
import ../rules/helpers as rule_helpers { hatch, move }

with test_tabs

test "Undo takes back the player's turn, before, during or after the page's search" {
  tab = open_tab("/")
  move_piece(tab, "d1", "d2")
  wait(each(0ms, 705ms, 2s))
  tab.click("Undo")
  wait(5s)
  expect squares_with(tab, ".piece") == opening and tab.is_disabled("Undo")
}

test "Undo in a damaged match takes back the last legal turn" {
  tab = load_match(Record {
    opponent: none,
    choices: [move("d1", "d2"), move("d7", "d6"), hatch("d2", :less_plumage, "d3"), none],
  })

  tab.click("Undo")
  expect saved_match(tab).choices == [move("d1", "d2")]
}
