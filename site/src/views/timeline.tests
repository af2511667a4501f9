import test_tabs { BrowserTab, css, open_tab, wait }
import ../helpers {
  begin, finished_match, gentles_choice, go_to_turn, let_turns_pass, load_match, move_piece,
  opening, play_match, save_elsewhere, saved_match, square, squares_with, waited,
}
import ../record { Record }
import ../rules/helpers as rule_helpers { move, waits }
import ../rules/history { replay }

with test_tabs

fn enabled_steps(tab: BrowserTab) -> Text {
  ["First", "Back", "Forward", "Latest"].filter(step => tab.is_enabled(step)).join(" ")
}

fn is_looking_back(tab: BrowserTab) -> Bool { tab.has_text(css(".prompt"), "Looking back") }

test "a step is one turn, whoever took it, and each is disabled at its end" {
  tab = open_tab("/")
  expect enabled_steps(tab) == ""
  tab.click("Wait")
  wait(1s)
  expect enabled_steps(tab) == "First Back" and not is_looking_back(tab)
  tab.click("Back")
  expect tab.is_visible("Looking back: turn 1 of 2.") and tab.is_visible("Rust was to play.")
  expect enabled_steps(tab) == "First Back Forward Latest"
  tab.click("Back")
  expect enabled_steps(tab) == "Forward Latest"
  tab.click("Latest")
  expect tab.is_visible("Indigo to play. Pick one of your animals.")
}

test "an earlier turn is as it was, can't be played, and is forgotten by a reload" {
  tab = load_match(finished_match())
  go_to_turn(tab, 10)
  expect tab.is_visible("b1, water") and squares_with(tab, ".piece") == "b7 f1 g2"
  expect tab.count(css(".spent")) == 0

  tab.click("Back")
  expect tab.is_visible("Looking back: turn 9 of 20.") and tab.count(css(".board .sunk")) == 0
  expect squares_with(tab, ".piece:has(.drowned)") == "b1 d1 d7 f7"
  expect tab.attribute(css(".indigo .eggs"), "aria-label") == "2 eggs left"
  expect tab.texts(css(".indigo .food")) == ["Eats 7 of 24 food"]
  tab.click(square("b7"))
  expect squares_with(tab, ".in-reach") == "a6 b6 c6 c7"
  tab.click(square("b6"))
  expect tab.is_disabled("Wait") and tab.is_disabled("Undo")
  expect saved_match(tab) == finished_match()

  tab.reload()
  expect tab.is_visible("Indigo wins, with 1 survivor to 0.") and enabled_steps(tab) == "First Back"
}

test "the page takes the turn that it owes, and the view stays put" {
  tab = open_tab("/")
  begin(tab, "Pangaea", "Keen")
  for button in ["Wait", "First", css(".age.era-3"), square("d1")] { tab.click(button) }
  wait(5s)
  expect saved_match(tab).choices.size == 2 and squares_with(tab, ".piece") == opening
  expect tab.is_visible("Looking back: turn 0 of 2.") and tab.is_visible("on d1")
  expect tab.is_visible("Looking ahead to the end of the Impact.")
}

test "another tab's change leaves the view, unless it reaches the shown turn or is a new match" {
  start = waited(8)
  (newer, stays) = each(
    (waited(9), true),
    (start.cut(6), true),
    (start.with_turn(5, move("d7", "d6")), true),
    (start.cut(5), false),
    (start.cut(4), false),
    (start.with_turn(4, move("d1", "d2")).with_turn(5, none), false),
    (Record { ..start, seed: 1 }, false),
  )

  tab = load_match(start)
  go_to_turn(tab, 5)
  save_elsewhere(tab, newer)
  expect is_looking_back(tab) == stays
  expect tab.is_visible("Looking back: turn 5 of {newer.choices.size}.") == stays

  // A view that has been lost doesn't return with its turns.
  save_elsewhere(tab, start)
  expect is_looking_back(tab) == stays
}

test "the shown turn belongs to one tab, and New match goes by the latest" {
  (first, second) = (load_match(Record { opponent: none }), open_tab("/"))
  let_turns_pass(first, 2)
  first.click("First")
  move_piece(second, "d1", "d2")
  expect first.is_visible("Looking back: turn 0 of 3.") and not is_looking_back(second)
  first.click("New match")
  expect first.is_visible("This replaces the match in progress.")
  first.click("Begin")
  let_turns_pass(first, 1)
  expect not is_looking_back(first)
}

test "the ending's Look back shows the opening, and Latest doesn't bring the ending back" {
  tab = load_match(finished_match())
  tab.set_frame_rate(2)
  wait(4s)
  tab.click("Look back")
  expect tab.is_visible("Looking back: turn 0 of 20.") and squares_with(tab, ".piece") == opening
  expect enabled_steps(tab) == "Forward Latest"
  tab.click("Latest")
  expect tab.count(css(".title-card")) == 0
  wait(5s)
  expect tab.count(css("dialog")) == 0

  // The same last turn is news when it's taken again.
  for button in ["Undo", "Wait"] { tab.click(button) }
  expect tab.is_visible("The Jurassic ends")
  wait(4s)
  expect tab.is_visible("Look back")
}

test "no step brings up a title card or the ending, even if one was about to show" {
  tab = load_match(finished_match())
  tab.set_frame_rate(2)
  expect tab.count(css(".title-card")) == 1
  for step in ["First"] + List.filled(20, "Forward") {
    tab.click(step)
    expect tab.count(css(".title-card")) == 0
  }

  wait(5s)
  expect tab.count(css("dialog")) == 0
}

test "an age and a match that end behind the player's back aren't announced" {
  tab = load_match(waited(18, opponent: :gentle))
  tab.set_frame_rate(2)
  for button in ["Wait", "Back"] { tab.click(button) }
  wait(5s)
  expect tab.is_visible("Looking back: turn 18 of 20.") and tab.count(css("dialog")) == 0
  tab.click("Latest")
  expect tab.count(css(".title-card")) == 0
  wait(5s)
  expect tab.count(css("dialog")) == 0
  tab.click("Family trees")
  expect tab.is_visible("Play again")
}

test "a title card that the player has stepped away from doesn't return with the page's reply" {
  tab = load_match(Record { opponent: :gentle, side: :rust, choices: waits(9) })
  tab.click("Wait")
  expect tab.is_visible("The Triassic ends")
  for step in ["Back", "Latest"] { tab.click(step) }
  wait(1s)
  expect saved_match(tab).choices.size == 11 and tab.count(css(".title-card")) == 0
}

// Everything that depends on the shown turn, with a later age previewed and an animal picked.
fn shown_things(tab: BrowserTab, picked: Str) -> List<Text> {
  for button in [css(".age.era-4"), square(picked)] { tab.click(button) }
  parts = tab.texts(css(".calendar, .herds, .specimen, .doom, .egg"))
  marks = [".piece.indigo", ".piece.rust", ".piece:has(.cause)", ".departed > ", ".risky"]
  counts = [".spent", ".short", ".board .sunk", ".sinking"].map(it => "{tab.count(css(it))}")
  things = parts + marks.map(mark => squares_with(tab, mark)) + counts
  tab.click("Family trees")
  trees = tab.texts(css("dialog :is(h2, .summary, .member, .band)"))
  tab.click("Back to the board")
  things + trees
}

test "each turn of a whole match looks as it does in a match that has only come that far" {
  set_time_limit(120s)
  whole = play_match(:gondwana, gentles_choice)
  turn = each(0, 9, 20, 33, 49)
  position = replay(:gondwana, whole.choices[..turn]).position
  picked = position.board.herd(position.mover())[0].square.name()
  var seen = List<List<Text>>()
  for record in [whole.cut(turn), whole] {
    tab = load_match(record)
    tab.set_reduced_motion(true)
    go_to_turn(tab, turn)
    expect tab.is_visible("Looking back: turn {turn} of 50.") == (record == whole)
    seen.push(shown_things(tab, picked))
    expect saved_match(tab) == record
    tab.close()
  }

  expect seen[0] == seen[1]
}
