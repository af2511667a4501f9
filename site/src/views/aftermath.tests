import test_tabs { css, wait }
import ../record { Record }
import ../helpers { let_turns_pass, load_match, save_elsewhere, saved_match, two_players, waited }
import ../rules/helpers as rule_helpers { waits }

with test_tabs

test "with motion reduced, an age's title card shows, and then goes" {
  tab = two_players("Tethys")
  tab.set_reduced_motion(true)
  let_turns_pass(tab, 10)
  expect tab.texts(css(".board .title-card"))
    == ["The Triassic ends Indigo: 2 drowned. Rust: 2 drowned."]
  expect tab.is_visible("The Triassic ends")
  wait(6s)
  expect not tab.is_visible("The Triassic ends")
}

test "each title card has its own four seconds, with motion or without" {
  tab = load_match(Record { opponent: none })
  tab.set_frame_rate(2)
  if each(false, true) { tab.set_reduced_motion(true) }
  for (turns, title) in [(10, "The Triassic ends"), (20, "The Jurassic ends")] {
    save_elsewhere(tab, waited(turns))
    wait(3500ms)
    expect tab.texts(css(".title-card strong")) == [title]
  }

  wait(1s)
  expect tab.count(css(".title-card")) == 0
}

test "when the player's turn ends an age, its card and its ghosts outlast the page's reply" {
  tab = load_match(Record { world: :tethys, opponent: :keen, side: :rust, choices: waits(9) })

  tab.click("Wait")
  wait(3500ms)
  expect saved_match(tab).choices.size == 11 and tab.is_visible("The Triassic ends")
  wait(1s)
  expect tab.count(css(".title-card")) == 0 and tab.count(css(".departed")) == 4
  tab.click("Wait")
  expect tab.count(css(".departed")) == 0
}
