import test_tabs { css, wait }
import ../helpers { let_turns_pass, two_players }

with test_tabs

test "with motion reduced, an age's title card shows, and then goes" {
  tab = two_players("Tethys")
  tab.set_reduced_motion(true)
  let_turns_pass(tab, 10)
  expect tab.texts(css(".board .title-card"))
    == ["The Triassic ends Indigo: 2 drowned. Rust: 2 drowned."]
  expect tab.is_visible("The Triassic ends")
  wait(6s)
  expect not tab.is_visible("The Triassic ends")
}
