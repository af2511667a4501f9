import test_tabs { css, wait }
import ../helpers {
  begin, load_match, load_text, move_piece, opening, saved_match, squares_with, two_players, waited,
}

with test_tabs

test "two friends take turns, and a reload keeps their match" {
  tab = two_players("Tethys")
  move_piece(tab, "d1", "d2")
  tab.reload()
  wait(5s)
  expect tab.is_visible("Rust to play. Pick one of your animals.") and tab.is_visible("d4, water")
  move_piece(tab, "d7", "d6")
  expect squares_with(tab, ".piece") == "b1 b7 d2 d6 f1 f7"
  tab.click("Undo")
  expect squares_with(tab, ".piece") == "b1 b7 d2 d7 f1 f7"
}

test "canceling a new match keeps the old one" {
  tab = two_players()
  move_piece(tab, "d1", "d2")
  for button in ["New match", "Tethys", "Cancel"] { tab.click(button) }
  expect squares_with(tab, ".piece.indigo") == "b1 d2 f1" and tab.is_visible("d4, peaks")
}

test "a saved match that breaks the rules is played on from its last legal turn" {
  leap = `{"from":{"column":3,"row":0},"to":{"column":3,"row":4}}`
  tab = load_text(each("\{\"choices\":[{leap}]}", "nonsense"))
  expect squares_with(tab, ".piece") == opening
  move_piece(tab, "d1", "d2")
  expect squares_with(tab, ".piece.indigo") == "b1 d2 f1"
}

test "a match can be played when it can't be saved" {
  tab = two_players()
  tab.set_storage_full(true)
  move_piece(tab, "d1", "d2")
  move_piece(tab, "d7", "d6")
  expect squares_with(tab, ".piece") == "b1 b7 d2 d6 f1 f7"
}

test "turns that couldn't be saved are kept, and are saved with the next one that can be" {
  tab = load_match(Record { opponent: :gentle })
  tab.set_storage_full(true)
  for button in ["Wait", "Wait", "Undo"] {
    tab.click(button)
    wait(1s)
  }

  tab.set_storage_full(false)
  tab.click("Wait")
  expect saved_match(tab).choices.size == 3
}

test "Keep this line saves a turn that couldn't be saved before it asks, and New match doesn't" {
  (button, saved_turns) = each(("Keep this line", 3), ("New match", 2))
  tab = load_match(waited(4).tried_from(2))
  tab.set_storage_full(true)
  tab.click("Wait")
  tab.set_storage_full(false)
  for pressed in [button, "Cancel"] { tab.click(pressed) }
  expect saved_match(tab).choices.size == saved_turns and tab.value("Shown turn") == "3"
}

test "each new match gets a seed of its own" {
  tab = two_players()
  first = saved_match(tab).seed
  begin(tab, "Pangaea", "A friend")
  expect saved_match(tab).seed != first
}

test "a match that the first release saved still opens" {
  child = `{"from":{"column":3,"row":0},"to":{"column":3,"row":1},"mutation":"smaller"}`
  tab = load_text(`{"world":"tethys","opponent":"keen","seed":7,"choices":[` + child + ",null]}")
  expect tab.is_visible("d2, plains: Indigo Prowler, size 3, stride 1, scales")
  expect tab.is_visible("The calendar of Tethys") and tab.is_visible("the page, keen")
}

test "a match that was saved without a side opens on the same board, with the player as Indigo" {
  turns = [
    `{"from":{"column":3,"row":0},"to":{"column":3,"row":1},"mutation":"smaller"}`,
    `{"from":{"column":3,"row":6},"to":{"column":3,"row":5},"mutation":"smaller"}`,
    `{"from":{"column":1,"row":0},"to":{"column":2,"row":1}}`,
    `{"from":{"column":3,"row":5},"to":{"column":4,"row":4},"mutation":"more_plumage"}`,
  ]
  heading = `{"world":"pangaea","opponent":"gentle","seed":274785,"choices":[`
  tab = load_text(heading + turns.join(",") + "]}")
  wait(5s)
  expect squares_with(tab, ".piece.indigo") == "c2 d1 d2 f1"
  expect squares_with(tab, ".piece.rust") == "b7 d6 d7 e5 f7"
  expect tab.is_visible("e5, hills: Rust Raptor, size 3, stride 1, feathers")
  expect tab.texts(css(".herd h2")) == ["Indigo you", "Rust the page, gentle"]
  expect tab.is_visible("Indigo to play. Pick one of your animals.")
}
