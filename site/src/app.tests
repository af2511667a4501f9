import test_tabs { css, open_tab, role, wait }
import ./helpers { hatch_child, move_piece, square, squares_with, two_players }

with test_tabs

test "a match opens with three heavy dinosaurs a side, on dry land" {
  tab = open_tab("/")
  expect tab.texts(css(".piece.indigo")) == ["4", "4", "4"]
  expect tab.texts(css(".piece.rust")) == ["4", "4", "4"]
  expect tab.count(css(".board .layer")) == 4 and tab.count(css(".board .sunk")) == 0
}

test "README.md's five turns go as it shows" {
  tab = open_tab("/")
  for button in ["New match", "A friend", "Begin"] { tab.click(button) }
  hatch_child(tab, "d1", "longer_stride", "d2")
  hatch_child(tab, "d7", "smaller", "d6")
  move_piece(tab, "d2", "d4")
  tab.click("Wait")
  move_piece(tab, "d4", "d6")
  expect tab.texts(css(".prompt p")) == ["Rust to play. Pick one of your animals."]
  expect tab.texts(css(".alive")) == ["4 alive", "3 alive"]
  expect tab.texts(css("#notes p")) == [
    "Indigo Brute took a Prowler on d6.",
    "Rust waited.",
    "Indigo Brute went from d2 to d4.",
    "Rust Prowler hatched on d6: smaller.",
    "Indigo Brute hatched on d2: longer stride.",
    "The match began.",
  ]
}

test "picking an animal marks its moves, and picking one of those makes it" {
  tab = open_tab("/")
  tab.click(square("b1"))
  expect squares_with(tab, ".target") == "a2 b2 c1 c2"
  tab.click(square("c2"))
  expect squares_with(tab, ".piece.indigo") == "c2 d1 f1"
  expect tab.count(css(`.piece[data-square=c2][style*="translate(200px, 500px)"]`)) == 1
  expect squares_with(tab, ".target") == ""
}

test "the opponent replies, and the player can't move meanwhile" {
  tab = open_tab("/")
  move_piece(tab, "b1", "c2")
  expect tab.is_visible("Rust is thinking…") and tab.is_disabled("Wait")
  move_piece(tab, "d1", "d2")
  move_piece(tab, "d7", "d6")
  expect squares_with(tab, ".piece") == "b7 c2 d1 d7 f1 f7"
  wait(1s)
  expect tab.is_visible("Indigo to play. Pick one of your animals.")
  expect squares_with(tab, ".piece.rust") != "b7 d7 f7"
}

test "an enemy's moves can be looked at, but not made" {
  tab = open_tab("/")
  tab.click(square("d7"))
  expect squares_with(tab, ".in-reach") == "c6 c7 d6 e6 e7"
  tab.click(square("d6"))
  expect squares_with(tab, ".piece.rust") == "b7 d7 f7"
}

test "a move can be made from the keyboard" {
  tab = open_tab("/")
  tab.focus(square("d1"))
  for key in ["down", "enter", "up", "right", "enter"] { tab.press(key) }
  expect squares_with(tab, ".piece.indigo") == "b1 e2 f1"
}

test "on every screen, Tab and a tap each show every tooltip that a mouse can, one at a time" {
  set_time_limit(120s)
  tab = two_players()
  tab.set_frame_rate(2)
  hatch_child(tab, "d1", "smaller", "d2")
  hatch_child(tab, "d7", "more_plumage", "d6")
  tab.click(each(square("d2"), "Family trees", "How to play", "New match"))
  wait(3s)

  // Two tooltips can have the same words, so they're told apart by where their elements are.
  var reached = Set<Text>()
  tips = tab.count(css("body [data-tip], body [title], svg title"))
  for _ in 0..30 {
    if reached.size == tips { break }
    tab.press("tab")
    wait(1s)
    if tab.count(css("[data-tip]:focus")) == 0 { continue }
    tip = tab.attribute(css(":focus"), "data-tip") else panic("it has a tip")
    expect tab.texts(role(:tooltip)) == [tip]
    tab.tap(css(":focus"))
    wait(1s)
    expect tab.texts(role(:tooltip)) == [tip]
    box = tab.bounding_box(css(":focus"))
    reached.add("{box.x} {box.y}")
  }

  expect reached.size == tips
}

test "the introduction's dinosaur evolves, and the full rules can be read" {
  tab = open_tab("/")
  founder = tab.attribute(css(".morph .hide"), "d")
  wait(2s)
  expect tab.attribute(css(".morph .hide"), "d") != founder
  tab.click("How to play")
  expect tab.texts(css("dialog h3"))
    == ["Move", "Hatch", "Survive", "Look back", "Try another line"]
  expect tab.has_text(css("dialog"), "As before repeats the original's next turn")
  tab.click("Got it")
  expect tab.count(css("dialog")) == 0
}

test "the page fits a phone and a tablet, with the board and the children both in view" {
  set_time_limit(120s)
  tab = open_tab("/")
  tab.click(square("d1"))
  for width in [360, 820] {
    tab.resize(width, 780)
    expect not tab.overflows_horizontally(css("html"))
    clutch = tab.bounding_box(css(".clutch"))
    expect clutch.y + clutch.height <= 780.0
  }
}

test "a whole match can be played against the page, to the last age" {
  set_time_limit(120s)
  tab = open_tab("/")
  tab.set_frame_rate(2)
  for _ in 0..25 {
    tab.click("Hint")
    wait(100ms)
    tab.click(if tab.count(css(".hinted")) == 1 { css(".hinted") } else { "Wait" })
    wait(1s)
  }

  wait(12s)
  expect tab.count(css(".toll")) == 5 and tab.count(css(".indigo .band")) == 5
  for side in ["indigo", "rust"] {
    survivors = tab.count(css(".piece.{side}"))
    expect tab.count(css(".{side} .member:not(.dead)")) == survivors
    expect tab.texts(css(".piece.{side}")).all(size => size == "1" or size == "2")
  }
}

test "pressing things at random never breaks the page" {
  set_time_limit(120s)
  open_tab("/").run_random_steps(150)
}

const view_files = embed "views/"

// With motion reduced, no animation runs, so whatever is transparent without one is never seen. A
// tab can't tell a test that, so this reads the style sheets.
test "nothing that a player needs is transparent when it's still" {
  var selector = "", transparent = List<Text>()
  for (name, bytes) in view_files {
    if not name.ends_with(".css") { continue }
    for line in bytes.utf8_lossy().lines() {
      if line.has('{') { selector = line.cut('{').0.trim() }
      is_clear = line.contains("opacity: 0;") or line.contains("opacity: 0 ")
      if is_clear and not selector.starts_with("@keyframes") { transparent.push(selector) }
    }
  }

  // These are prey that has been eaten, an eggshell that has broken and the radio button on a card.
  expect transparent.sorted() == [".eaten", ".shell", "input"]
}
