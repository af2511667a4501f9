import test_tabs { BrowserTab, css, wait }
import ../helpers { hatch_child, let_turns_pass, squares_with, two_players }

with test_tabs

test "a herd that outgrows its food is warned, and loses its oldest giant" {
  tab = two_players()
  for (column, mutation) in [("b", "longer_stride"), ("d", "bigger"), ("f", "bigger")] {
    hatch_child(tab, "{column}1", mutation, "{column}2")
    let_turns_pass(tab, 1)
  }

  expect tab.texts(css(".alive")) == ["6 alive", "3 alive"]
  expect tab.texts(css(".food")) == ["Eats 26 of 24 food", "Eats 12 of 24 food"]
  expect tab.count(css(".indigo .short")) == 1 and tab.count(css(".rust .short")) == 0
  expect tab.count(css(".indigo .spent")) == 3 and tab.count(css(".rust .spent")) == 0
  expect squares_with(tab, ".piece:has(.starved)") == "d2"

  let_turns_pass(tab, 4)
  expect squares_with(tab, ".piece.indigo") == "b1 b2 d1 f1 f2"

  // All but b2 stand on the marsh, which floods next.
  expect tab.texts(css(".food")) == ["Eats 4 of 22 food", "Eats 0 of 22 food"]
  expect tab.count(css(`.indigo .gauge [style*="18%"]`)) == 1
  expect tab.count(css(".spent")) == 0
}

fn three_giants(world: Str, parent: Str, nests: [Str]) -> BrowserTab {
  tab = two_players(world)
  for nest in nests {
    hatch_child(tab, parent, "bigger", nest)
    let_turns_pass(tab, 1)
  }

  tab
}

test "the gauge leaves out those who'll drown before they eat" {
  tab = three_giants("Tethys", "f1", ["e2", "f2", "g2"])
  expect squares_with(tab, ".piece.indigo:has(.drowned)") == "b1 d1"
  expect tab.texts(css(".indigo .food")) == ["Eats 19 of 24 food"]
  expect tab.count(css(".short")) == 0
}

test "a later age's gauge leaves out those whom an earlier age kills" {
  tab = three_giants("Pangaea", "d1", ["c2", "d2", "e2"])
  expect tab.texts(css(".short")) == ["Eats 27 of 24 food"]
  expect squares_with(tab, ".piece:has(.starved)") == "c2"
  tab.click(css(".age.era-1"))
  expect tab.texts(css(".indigo .food")) == ["Eats 10 of 22 food"]
  expect tab.count(css(".short")) == 0
}

fn eggs_left(tab: BrowserTab) -> List<Text> {
  ["indigo", "rust"].map(side => tab.name_of(css(".{side} .eggs")))
}

test "a finished match has no gauges, eggs, hint or previews, and Undo brings them back" {
  tab = two_players("Tethys")
  tab.set_frame_rate(2)
  hatch_child(tab, "f1", "smaller", "g2")
  let_turns_pass(tab, 19)
  wait(4s)
  tab.click("Back to the board")
  expect tab.count(css(".gauge")) == 0 and eggs_left(tab) == ["0 eggs left", "0 eggs left"]
  expect tab.is_disabled("Hint") and tab.count(css(".age:disabled")) == 5
  tab.click("Undo")
  expect tab.texts(css(".prompt p")) == ["Rust to play. Pick one of your animals."]
  expect eggs_left(tab) == ["3 eggs left", "3 eggs left"]
  expect tab.texts(css(".food")) == ["Eats 3 of 22 food", "Eats 0 of 22 food"]
}
