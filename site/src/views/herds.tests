import test_tabs { css }
import ../helpers { hatch_child, let_turns_pass, squares_with, two_players }

test "a herd that outgrows its food is warned, and loses its oldest giant" with test_tabs {
  tab = two_players()
  for (column, mutation) in [("b", "longer_stride"), ("d", "bigger"), ("f", "bigger")] {
    hatch_child(tab, "{column}1", mutation, "{column}2")
    let_turns_pass(tab, 1)
  }

  expect tab.texts(css(".alive")) == ["6 alive", "3 alive"]
  expect tab.texts(css(".food")) == ["Eats 26 of 24 food", "Eats 12 of 24 food"]
  expect tab.count(css(".indigo .short")) == 1 and tab.count(css(".rust .short")) == 0
  expect tab.count(css(".indigo .spent")) == 3 and tab.count(css(".rust .spent")) == 0
  expect squares_with(tab, ".piece:has(.starved)") == "d2"

  let_turns_pass(tab, 4)
  expect squares_with(tab, ".piece.indigo") == "b1 b2 d1 f1 f2"
  expect tab.texts(css(".food")) == ["Eats 21 of 22 food", "Eats 12 of 22 food"]
  expect tab.count(css(`.rust .gauge [style*="54%"]`)) == 1
  expect tab.count(css(".spent")) == 0
}
