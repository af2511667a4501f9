import test_tabs { BrowserTab, css, open_tab, role, wait }
import ../helpers {
  begin, finished_match, let_turns_pass, load_match, save_elsewhere, saved_match, try_from,
  two_players, waited,
}
import ../opponent/search { decide }
import ../record { Original, Record }
import ../rules/helpers as rule_helpers { waits }

with test_tabs

test "the side starts as Indigo, and then as the one last played against the page" {
  tab = open_tab("/")
  for button in ["New match", "Rust", "Cancel", "New match"] { tab.click(button) }
  expect tab.is_checked("Indigo") and tab.count(css("[name=side]")) == 2
  for button in ["Rust", "Begin", "New match", "Indigo", "A friend"] { tab.click(button) }
  expect tab.count(css("[name=side]")) == 0
  for button in ["Begin", "New match", "Keen"] { tab.click(button) }
  expect tab.is_checked("Rust")
}

test "two friends play both sides, whichever was played before" {
  tab = open_tab("/")
  begin(tab, "Pangaea", "Keen", side: "Rust")
  begin(tab, "Pangaea", "A friend")
  expect tab.texts(css(".herd h2")) == ["Indigo", "Rust"]
  let_turns_pass(tab, 2)
  for left in [1, 0] {
    tab.click("Undo")
    expect saved_match(tab).choices.size == left
  }
}

const match_warning = "This replaces the match in progress."

test "it warns just when a person has taken a turn and the match isn't over" {
  // Everyone has drowned after twenty waits.
  (turns, warns) = each((0, false), (1, true), (19, true), (20, false))
  opponent: Skill? = if each(false, true) { :gentle } else { none }
  tab = load_match(waited(turns, opponent: opponent))
  tab.click("New match")
  expect tab.has_text(css("dialog footer"), match_warning) == warns
}

test "the page's opening turn brings no warning, and the player's answer does" {
  tab = open_tab("/")
  begin(tab, "Pangaea", "Keen", side: "Rust")
  wait(1s)
  tab.click("New match")
  expect saved_match(tab).choices.size == 1 and not tab.is_visible(match_warning)
  for button in ["Cancel", "Wait"] { tab.click(button) }
  wait(1s)
  tab.reload()
  tab.click("New match")
  expect tab.is_visible(match_warning)
}

test "a tab that fell behind catches up as it opens, and warns of the turns that it missed" {
  tab = two_players()
  save_elsewhere(tab, Record { ..saved_match(tab), choices: waits(2) }, is_heard: false)
  expect tab.value("Shown turn") == "0"
  tab.click("New match")
  expect tab.texts(css("dialog footer p")) == [match_warning]
  tab.click("Cancel")
  expect tab.value("Shown turn") == "2" and tab.attribute("Shown turn", "max") == "2"
}

const trial_warning = "This drops the trial and its original."

test "the page opens a trial with one turn, and New match warns for the original's sake" {
  tab = load_match(Record { opponent: :keen, side: :rust, seed: 7 })
  wait(1s)
  tab.click("Wait")
  wait(1s)
  try_from(tab, 0)
  wait(5s)
  expect saved_match(tab).choices == [decide(World.pangaea.opening(), :keen, 7).choice]
  expect tab.is_disabled("Undo") and tab.texts(css(".herd small")) == ["the page, keen", "you"]
  tab.click("New match")
  expect tab.is_visible(trial_warning)
  tab.click("Begin")
  expect saved_match(tab).original is none and not tab.is_visible("Trial")
}

test "New match has the one warning in any trial, even one that this tab hasn't heard of" {
  set_time_limit(120s)

  // Everyone has drowned after twenty waits.
  (trial, original) = (each(0, 5, 20), each(1, 5, 20))
  record = Record {
    opponent: each(none, Skill.gentle),
    choices: waits(trial),
    original: Original { choices: waits(original), tried_from: 0 },
  }

  tab = open_tab("/")
  save_elsewhere(tab, record, is_heard: each(true, false))
  tab.click("New match")
  expect tab.texts(css("dialog footer p")) == [trial_warning]
}

test "Play again warns of a finished trial's original, and Cancel keeps it" {
  set_time_limit(120s)
  tab = load_match(finished_match())
  tab.set_frame_rate(1)
  try_from(tab, 0)
  tab.click("New match")
  expect tab.texts(css("dialog footer p")) == [trial_warning]
  tab.click("Cancel")
  for _ in 0..20 { tab.click("As before") }
  wait(4s)
  tab.click("Play again")
  expect tab.texts(css("dialog footer p")) == [trial_warning]
  tab.press_in("Pangaea", "enter")
  for button in ["Cancel", "Back to the original"] { tab.click(button) }
  expect tab.is_visible("Looking back: turn 0 of 20.") and saved_match(tab) == finished_match()
}

test "Enter on New match doesn't get past a warning, and begins at once if there's none" {
  tab = two_players()
  let_turns_pass(tab, 6)
  tab.focus("New match")
  for _ in 0..3 { tab.press("enter") }
  expect tab.is_visible(role(:dialog, "New match")) and tab.is_visible(match_warning)
  tab.press("escape")
  tab.reload()
  expect saved_match(tab).choices.size == 6 and tab.value("Shown turn") == "6"

  tab.press_in("New match", "enter")
  for _ in 0..3 { tab.press("tab") }
  expect tab.is_focused("Begin")
  tab.press("enter")
  expect saved_match(tab).choices == [] and tab.count(css("dialog")) == 0

  tab.press_in("New match", "enter")
  tab.press("right")
  expect not tab.is_visible(match_warning)
  tab.press("enter")
  expect saved_match(tab).world == :tethys and tab.count(css("dialog")) == 0
}

// Each key is pressed with the focus on the control.
const presses = ["click", "tap", "enter", "shift+enter", "ctrl+enter", "space", "right", "escape"]

fn press_on(tab: BrowserTab, control: Str, press: Str) {
  match press {
    "click" => tab.click(control)
    "tap" => tab.tap(control)
    else => tab.press_in(control, press)
  }
}

// The dialog is open before the warning is, as when another tab takes the first turn.
fn warned_of(record: Record) -> BrowserTab {
  tab = load_match(Record { opponent: :gentle })
  tab.set_frame_rate(1)
  tab.click("New match")
  save_elsewhere(tab, record)
  tab
}

// A match in progress, and a trial with no turns whose original is over.
const at_stake = [waited(2, opponent: :gentle), waited(20, opponent: :gentle).tried_from(0)]

test "while it warns, no press on any other control replaces the match" {
  set_time_limit(120s)
  (record, press) = (each(at_stake), each(presses))
  tab = warned_of(record)
  controls = World.all.map(world => "{world.title}")
    + ["Gentle", "Keen", "Fierce", "Indigo", "Rust", "A friend", "Cancel"]
  expect tab.count(css("dialog :is(input, button)")) == controls.size + 1
  for control in controls {
    if tab.count(css("dialog")) == 0 { tab.click("New match") }
    expect tab.count(css("dialog footer p")) == 1
    press_on(tab, control, press)
    expect saved_match(tab) == record
    if tab.count(css("dialog")) == 1 { tab.click("Gentle") }
  }
}

test "while it warns, Begin works by pointer, touch and keyboard" {
  tab = warned_of(each(at_stake))
  tab.click("Tethys")
  press_on(tab, "Begin", each("click", "tap", "enter", "space"))
  begun = saved_match(tab)
  expect begun == Record { world: :tethys, opponent: :gentle, seed: begun.seed }
  expect tab.count(css("dialog")) == 0
}
