import test_tabs { BrowserTab, css, open_tab, wait }
import ../helpers {
  finished_match, go_to_turn, let_turns_pass, load_match, move_piece, save_elsewhere, saved_match,
  square, squares_with, try_from, waited,
}
import ../opponent/search { decide }
import ../record { Original, Record }
import ../rules/helpers as rule_helpers { move, waits }
import ../rules/worlds { World }

with test_tabs

// Rust's last founder steps out of the flood, where it had waited.
fn rescue() -> BrowserTab {
  tab = load_match(finished_match())
  tab.set_frame_rate(2)
  expect tab.is_disabled("Try from here") and not tab.is_visible("Trial")
  try_from(tab, 19)
  move_piece(tab, "b7", "b6")
  tab
}

fn expect_rescued(tab: BrowserTab) {
  expect squares_with(tab, ".piece") == "b6 g2" and tab.value("Shown turn") == "20"
  expect tab.texts(css(".age[aria-current=step] strong")) == ["Cretaceous"]
  expect tab.is_visible("Indigo to play. Pick one of your animals.")
}

test "a trial is saved, and however it's undone or tried again, its original is as it was" {
  tab = rescue()
  expect_rescued(tab)
  tab.reload()
  expect_rescued(tab)
  expect tab.is_visible("Trial")
  for _ in 0..3 { tab.click("Undo") }
  expect saved_match(tab).choices.size == 17
  try_from(tab, 0)
  tab.click("Wait")
  expect saved_match(tab).choices == [none]

  tab.click("Back to the original")
  expect tab.is_visible("Looking back: turn 19 of 20.") and not tab.is_visible("Trial")
  tab.click("Forward")
  expect tab.is_visible("Indigo wins, with 1 survivor to 0.") and tab.count(css(".title-card")) == 0
  wait(5s)
  expect saved_match(tab) == finished_match() and tab.count(css("dialog")) == 0
}

test "a trial has its own title cards and ending, even if it repeats the original" {
  tab = load_match(finished_match())
  tab.set_frame_rate(2)
  try_from(tab, 10)
  expect tab.count(css(".title-card")) == 0
  let_turns_pass(tab, 10)
  expect tab.is_visible("The Jurassic ends")
  wait(4s)
  expect tab.texts(css("dialog header :is(strong, h2)"))
    == ["Trial", "Indigo wins, with 1 survivor to 0."]
}

test "a tab that's looking back stays through another's Undo, and follows a trial from earlier" {
  (first, second) = (load_match(finished_match()), open_tab("/"))
  go_to_turn(first, 5)
  second.click("Undo")
  expect first.is_visible("Looking back: turn 5 of 19.")
  try_from(second, 3)
  expect first.is_visible("Trial") and first.value("Shown turn") == "3"
  expect first.is_visible("Rust to play. Pick one of your animals.")
}

test "a turn that the page owes the original waits for it, and is then taken once" {
  tab = load_match(Record { opponent: :gentle })
  tab.click("Wait")
  wait(each(0ms, 600ms))
  try_from(tab, 0)
  wait(5s)
  expect saved_match(tab).choices == [] and saved_match(tab).original?.choices.size == 1
  tab.click("Back to the original")
  wait(5s)
  expect tab.is_visible("Looking back: turn 0 of 2.")
}

test "Keep this line asks, and then makes the trial the match" {
  tab = rescue()
  trial = saved_match(tab)
  for button in ["Keep this line", "Cancel"] { tab.click(button) }
  expect saved_match(tab) == trial and tab.is_visible("Trial")
  for button in ["Keep this line", "Drop the original"] { tab.click(button) }
  for _ in 0..2 {
    expect not tab.is_visible("Trial") and not tab.is_visible("Back to the original")
    expect_rescued(tab)
    tab.reload()
  }

  expect saved_match(tab) == finished_match().with_turn(19, move("b7", "b6"))
}

test "the page's reply and the trial's ending don't disturb the question" {
  tab = load_match(waited(20, opponent: :gentle))
  tab.set_frame_rate(2)
  try_from(tab, 19)
  tab.click("Keep this line")
  wait(6s)
  expect saved_match(tab).choices.size == 20 and tab.count(css("dialog")) == 1
  tab.click("Drop the original")
  wait(1s)
  expect saved_match(tab).original is none and tab.is_visible("Play again")
}

const short_trial = Record {
  opponent: none,
  choices: waits(4),
  original: Original { choices: waits(8), tried_from: 2 },
}

// Another tab has taken a turn back, gone back to the original, or kept the trial and tried again.
fn changed_elsewhere() -> Record {
  each(
    short_trial.cut(3),
    short_trial.without_trial(),
    short_trial.without_original().tried_from(4),
  )
}

test "the question is withdrawn if another tab changes what it's about" {
  tab = load_match(short_trial)
  tab.click("Keep this line")
  expect tab.is_visible("Drop the original")
  newer = changed_elsewhere()
  save_elsewhere(tab, newer)
  expect tab.count(css("dialog")) == 0 and saved_match(tab) == newer
}

test "in a tab that fell behind, each of a trial's buttons only catches up" {
  set_time_limit(120s)
  button = each("Try from here", "Back to the original", "Keep this line", "Drop the original")
  tab = load_match(short_trial)
  go_to_turn(tab, 1)
  if button == "Drop the original" { tab.click("Keep this line") }
  newer = changed_elsewhere()
  save_elsewhere(tab, newer, is_heard: false)
  tab.click(button)
  expect saved_match(tab) == newer and tab.count(css("dialog")) == 0
  expect tab.is_visible("Looking back: turn 1 of {newer.choices.size}.")
}

test "a hint for an earlier turn can be followed in a trial from it" {
  tab = load_match(Record { ..waited(3), seed: 7 })
  for button in ["First", "Hint"] { tab.click(button) }
  wait(1s)
  for button in ["Try from here", css(".hinted")] { tab.click(button) }
  expect saved_match(tab).choices == [decide(World.pangaea.opening(), :fierce, 7).choice]
}

test "on a phone, the board stays in sight when a trial begins with an animal picked" {
  tab = load_match(short_trial)
  tab.resize(390, 800)
  go_to_turn(tab, 0)
  tab.click(square("d1"))
  board = tab.bounding_box(css(".board"))
  tab.click("Try from here")
  expect tab.is_focused(square("d1")) and tab.bounding_box(css(".board")) == board
}
