import test_tabs { BrowserTab, open_tab, wait }
import ../helpers {
  let_turns_pass, load_match, move_piece, opening, saved_match, square, squares_with, two_players,
}
import ../record { Record }
import ../rules/helpers as rule_helpers { hatch, move }

with test_tabs

test "Undo takes back the player's turn, before, during or after the page's search" {
  tab = open_tab("/")
  move_piece(tab, "d1", "d2")
  wait(each(0ms, 705ms, 2s))
  tab.click("Undo")
  wait(5s)
  expect squares_with(tab, ".piece") == opening and tab.is_disabled("Undo")
}

test "Undo in a damaged match takes back the last legal turn" {
  tab = load_match(Record {
    opponent: none,
    choices: [move("d1", "d2"), move("d7", "d6"), hatch("d2", :less_plumage, "d3"), none],
  })

  tab.click("Undo")
  expect saved_match(tab).choices == [move("d1", "d2")]
}

fn picked(tab: BrowserTab) -> Text { squares_with(tab, "[aria-pressed=true]") }

test "a turn, Undo, leaving a trial and a new match put an animal down, but trying or keeping doesn't" {
  tab = two_players()
  let_turns_pass(tab, 4)
  for button in ["Wait", "Undo"] {
    tab.click(square("d1"))
    expect picked(tab) == "d1"
    tab.click(button)
    expect picked(tab) == ""
  }

  for button in ["First", square("d1"), "Try from here"] { tab.click(button) }
  expect picked(tab) == "d1"
  tab.click("Back to the original")
  expect picked(tab) == "" and tab.is_visible("Looking back: turn 0 of 4.")
  for button in [square("d1"), "Try from here", "Keep this line", "Drop the original"] {
    tab.click(button)
  }

  expect picked(tab) == "d1" and not tab.is_visible("Trial")
  for button in ["New match", "Begin"] { tab.click(button) }
  expect picked(tab) == ""
}

test "Escape, a second press or a far square puts an animal down" {
  tab = open_tab("/")
  tab.click(square("d1"))
  match each("escape", "d1", "d4") {
    "escape" => tab.press("escape")
    name => tab.click(square(name))
  }

  expect squares_with(tab, ".target") == "" and squares_with(tab, ".piece.indigo") == "b1 d1 f1"
}
