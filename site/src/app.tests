import test_tabs { css, open_tab }

with test_tabs

test "a match opens with three heavy dinosaurs a side, on dry land" {
  tab = open_tab("/")
  expect tab.texts(css(".piece.indigo")) == ["4", "4", "4"]
  expect tab.texts(css(".piece.rust")) == ["4", "4", "4"]
  expect tab.count(css(".board .layer")) == 4 and tab.count(css(".board .sunk")) == 0
}
