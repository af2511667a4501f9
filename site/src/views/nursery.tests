import test_tabs { css, open_tab, wait }
import ../helpers {
  egg, hatch_child, let_turns_pass, move_piece, square, squares_with, two_players,
}

with test_tabs

test "each possible child is offered, with the first age that it can't outlast" {
  tab = open_tab("/")
  tab.click(square("d1"))
  expect tab.texts(css(".egg strong")) == ["Smaller", "Longer stride", "Feathers", "Bigger"]
  expect tab.texts(css(".egg small")) == [
    "Freezes in the Impact",
    "Freezes in the Impact",
    "Starves in the Impact",
    "Starves in the Cretaceous",
  ]
}

test "a child hatches beside its parent, with the trait that was chosen" {
  tab = open_tab("/")
  hatch_child(tab, "d1", "more_plumage", "d2")
  expect squares_with(tab, ".piece.indigo") == "b1 d1 d2 f1"
  wait(1s)
  tab.click(square("d2"))
  expect tab.texts(css(".trait")) == ["Size 4", "Stride 1", "feathers"]
  expect tab.count(css(".trait .filled")) == 6
  expect tab.is_visible("Walks 1 square. Takes enemies under size 4.")
  expect tab.is_visible("Too heavy to glide") and tab.is_visible("Or hatch a child (2 eggs left)")
}

test "a long stride reaches further than its nests do" {
  tab = open_tab("/")
  hatch_child(tab, "b1", "longer_stride", "a2")
  wait(1s)
  tab.click(square("a2"))
  tab.click(egg("smaller"))
  expect squares_with(tab, ".target") == "a3 b2 b3"
  tab.click(egg("smaller"))
  expect squares_with(tab, ".target") == "a3 a4 b2 b3 c2 c4"
}

test "picking another animal forgets the child that was chosen" {
  tab = open_tab("/")
  hatch_child(tab, "d1", "smaller", "b1")
  tab.click(square("b2"))
  expect squares_with(tab, ".piece.indigo") == "b2 d1 f1"
}

test "a fourth egg isn't offered" {
  tab = open_tab("/")
  for column in ["b", "d", "f"] {
    hatch_child(tab, "{column}1", "smaller", "{column}2")
    wait(1s)
  }

  tab.click(square("d1"))
  expect tab.is_visible("No eggs left in this age") and tab.is_disabled(egg("smaller"))
}

test "an age that has passed is no threat to a child" {
  tab = two_players("Tethys")
  move_piece(tab, "f1", "f2")
  move_piece(tab, "b7", "b6")
  tab.click(square("f2"))
  expect tab.texts(css("[data-mutation=bigger] small")) == ["Starves in the Jurassic"]
  let_turns_pass(tab, 18)
  tab.click(square("f2"))
  expect tab.texts(css("[data-mutation=bigger] small")) == ["Starves in the Cretaceous"]
}

test "a glider can be bred in one age, and its card counts its wings" {
  tab = two_players()
  for row, mutation in ["smaller", "more_plumage", "more_plumage"] {
    hatch_child(tab, "d{row + 1}", mutation, "d{row + 2}")
    let_turns_pass(tab, 1)
  }

  tab.click(square("d4"))
  expect tab.is_visible("Glides up to 2 squares, and can cross water. Takes enemies under size 3.")
}

test "a flier can be bred in two ages, and rides out a flood that it can't nest on" {
  tab = two_players()
  hatch_child(tab, "d1", "smaller", "d2")
  move_piece(tab, "d7", "d6")
  for (from, to) in [("d2", "d3"), ("d3", "c2")] {
    hatch_child(tab, from, "more_plumage", to)
    let_turns_pass(tab, 1)
  }

  let_turns_pass(tab, 4)
  tab.click(square("c2"))
  expect tab.texts(css(".egg strong")) == ["Smaller", "Longer stride", "No wings"]
  expect tab.texts(css(".barred"))
    == ["Too heavy to fly", "Too feathered to be bigger", "Stride can't be shorter"]
  tab.press("escape")
  for (from, mutation, to) in [("c2", "smaller", "b2"), ("b2", "more_plumage", "a2")] {
    hatch_child(tab, from, mutation, to)
    let_turns_pass(tab, 1)
  }

  move_piece(tab, "a2", "a1")
  let_turns_pass(tab, 5)
  expect squares_with(tab, ".piece.indigo") == "a1 b2 c2 d2 d3"
  expect tab.is_visible("a1, water: Indigo Talonbird, size 2, stride 1, flight")
  tab.click(square("a1"))
  expect squares_with(tab, ".target") == "a2 a3 b1 c1 c3"
  expect tab.texts(css(".habits"))
    == ["Flies up to 2 squares over anything, and never drowns. Takes enemies under size 2."]
  expect tab.texts(css(".egg strong")) == ["Smaller", "Longer stride", "Only gliding"]
  expect tab.texts(css(".egg small")) == ["Fits every age", "Fits every age", "Fits on high ground"]
  expect tab.is_visible("No dry, empty square to nest on") and tab.is_disabled(egg("smaller"))
}

test "a child that could drown is promised only the high ground" {
  tab = two_players()
  for (from, mutation, to) in [("d1", "smaller", "d2"), ("d2", "more_plumage", "d3")] {
    hatch_child(tab, from, mutation, to)
    let_turns_pass(tab, 1)
  }

  tab.click(square("d3"))
  expect tab.texts(css("[data-mutation=smaller] small")) == ["Fits on high ground"]
}
