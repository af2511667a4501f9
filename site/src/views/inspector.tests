import test_tabs { css }
import ../helpers { hatch_child, let_turns_pass, square, two_players }

with test_tabs

test "the biggest animal's card offers two children, and says why not the other four" {
  tab = two_players()
  hatch_child(tab, "d1", "bigger", "d2")
  let_turns_pass(tab, 1)
  tab.click(square("d2"))
  expect tab.texts(css(".inspector h2")) == ["Tyrant on d2"]
  expect tab.texts(css(".habits")) == ["Walks 1 square. Takes enemies under size 5."]
  expect tab.texts(css(".egg strong")) == ["Smaller", "Longer stride"]
  expect tab.texts(css(".barred")) == [
    "Too heavy for feathers",
    "Can't be bigger",
    "Stride can't be shorter",
    "No feathers to lose",
  ]
}

test "the smallest animal can't hunt or shrink, and an earlier turn's card has that turn's eggs" {
  tab = two_players()
  for row in 1..=3 {
    hatch_child(tab, "d{row}", "smaller", "d{row + 1}")
    let_turns_pass(tab, 1)
  }

  tab.click(square("d4"))
  expect tab.texts(css(".prompt p")) == ["Move your Skitter."]
  expect tab.texts(css(".habits")) == ["Walks 1 square. Too small to hunt."]
  expect tab.is_visible("Can't be smaller")
  for button in ["Back", "Back", square("d3")] { tab.click(button) }
  expect tab.texts(css(".inspector h2")) == ["Snapper on d3"]
  expect tab.texts(css(".inspector h3")) == ["Its possible children (1 egg left)"]
}
