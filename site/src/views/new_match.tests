import test_tabs { css, open_tab }
import ../helpers { begin, let_turns_pass, saved_match }

with test_tabs

test "the side starts as Indigo, and then as the one last played against the page" {
  tab = open_tab("/")
  for button in ["New match", "Rust", "Cancel", "New match"] { tab.click(button) }
  expect tab.is_checked("Indigo") and tab.count(css("[name=side]")) == 2
  for button in ["Rust", "Begin", "New match", "Indigo", "A friend"] { tab.click(button) }
  expect tab.count(css("[name=side]")) == 0
  for button in ["Begin", "New match", "Keen"] { tab.click(button) }
  expect tab.is_checked("Rust")
}

test "two friends play both sides, whichever was played before" {
  tab = open_tab("/")
  begin(tab, "Pangaea", "Keen", side: "Rust")
  begin(tab, "Pangaea", "A friend")
  expect tab.texts(css(".herd h2")) == ["Indigo", "Rust"]
  let_turns_pass(tab, 2)
  for left in [1, 0] {
    tab.click("Undo")
    expect saved_match(tab).choices.size == left
  }
}
