import test_tabs { BrowserTab, css }
import ./helpers { hatch_child, load_match, square, squares_with }
import ./rules/helpers as rule_helpers { hatch }

with test_tabs

// Indigo eats 20 of the Triassic's 24 food. Its founders stand on the marsh, which floods next.
fn hungry_herd() -> BrowserTab {
  load_match(game.Record {
    opponent: none,
    choices: [hatch("b1", :longer_stride, "b2"), none, hatch("f1", :longer_stride, "e2"), none],
  })
}

test "an animal that's about to starve isn't shown surviving a later age" {
  tab = hungry_herd()
  hatch_child(tab, "d1", "bigger", "d2")
  tab.click(square("d2"))
  tab.click(css(".age.era-{each(0..5)}"))
  expect squares_with(tab, ".piece:has(.starved)") == "d2"
  expect tab.texts(css(".doom")) == ["Starves as the Triassic ends, as things stand."]
}

test "a child that its herd can't feed isn't promised two more ages" {
  tab = hungry_herd()
  tab.click(square("d1"))
  expect tab.texts(css("[data-mutation=bigger] small")) == ["Starves in the Triassic"]
}
