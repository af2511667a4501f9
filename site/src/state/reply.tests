import test_tabs { css, open_tab, wait }
import ../helpers { begin, move_piece, opening, saved_match, squares_with }
import ../opponent/search { Skill, decide }
import ../rules/helpers as rule_helpers { move }
import ../rules/worlds { World }

with test_tabs

test "a new match isn't touched by a reply that was meant for the old one" {
  tab = open_tab("/")
  move_piece(tab, "d1", "d2")
  begin(tab, "Gondwana", "Keen")
  wait(5s)
  expect squares_with(tab, ".piece") == opening and tab.is_visible("a2, peaks")
}

test "the opponent that was picked is the one that replies, before and after a reload" {
  (title, skill) = each(("Gentle", Skill.gentle), ("Keen", Skill.keen), ("Fierce", Skill.fierce))
  tab = open_tab("/")
  begin(tab, "Gondwana", title)
  var position = World.gondwana.opening()
  for (from, to) in [("d1", "d2"), ("b1", "b2")] {
    move_piece(tab, from, to)
    wait(1s)
    position = position.after(move(from, to))
    expected = decide(position, skill, saved_match(tab).seed)
    expect saved_match(tab).choices[position.turn..] == [expected.choice]

    // Two strengths may pick the same play, but they judge different numbers of futures.
    expect tab.has_text(
      css(".chronicle small"),
      "judged {expected.positions_judged.with_commas()} futures",
    )
    expect tab.texts(css(".herd small")) == ["you", "the page, {title.lower_ascii()}"]
    position = position.after(expected.choice)
    tab.reload()
  }
}

test "a reply has the new strength if the opponent is changed while it's thinking" {
  tab = open_tab("/")
  tab.click("Wait")
  begin(tab, "Pangaea", "Keen")
  tab.click("Wait")
  wait(1s)
  expected = decide(World.pangaea.opening().after(none), :keen, saved_match(tab).seed)
  expect saved_match(tab).choices == [none, expected.choice]
  expect tab.has_text(
    css(".chronicle small"),
    "judged {expected.positions_judged.with_commas()} futures",
  )
}

test "a reload doesn't cost the opponent its turn" {
  tab = open_tab("/")
  move_piece(tab, "d1", "d2")
  wait(each(0ms, 705ms))
  tab.reload()
  wait(5s)
  expect saved_match(tab).choices.size == 2
  expect tab.is_visible("Indigo to play. Pick one of your animals.")
}

test "as Rust, the page opens, a reload keeps the side, and Undo leaves the opening" {
  tab = open_tab("/")
  begin(tab, "Pangaea", "Keen", side: "Rust")
  expect tab.is_visible("Indigo is thinking…")
  wait(5s)
  first = decide(World.pangaea.opening(), :keen, saved_match(tab).seed).choice
  expect saved_match(tab).choices == [first]
  expect tab.texts(css(".herd h2")) == ["Indigo the page, keen", "Rust you"]
  expect tab.has_text(css(".chronicle small"), "Indigo weighed") and tab.is_disabled("Undo")

  move_piece(tab, "d7", "d6")
  wait(1s)
  tab.reload()
  expect saved_match(tab).choices.size == 3 and tab.texts(css(".herd.rust small")) == ["you"]
  tab.click("New match")
  expect tab.is_checked("Rust")
  tab.click("Cancel")
  tab.click("Undo")
  wait(5s)
  expect saved_match(tab).choices == [first] and tab.is_disabled("Undo")
  expect tab.is_visible("Rust to play. Pick one of your animals.")
}
