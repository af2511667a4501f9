import test_tabs { BrowserTab, css, open_tab, wait }
import ../helpers {
  begin, hatch_child, is_inside, load_match, load_on_desktop, load_on_phone, move_piece,
  save_elsewhere, saved_match, square, squares_with, try_from, waited, window_of,
}
import ../record { Original, Record }
import ../rules/helpers as rule_helpers { hatch, move, waits }
import ../rules/position { Play }

with test_tabs

// Indigo's Brute walks up to Rust's Prowler, and takes it.
fn hunt() -> Record {
  Record {
    opponent: none,
    choices: [
      move("d1", "d2"), hatch("d7", :smaller, "d6"), move("d2", "d3"), move("d6", "d5"),
      move("d3", "d4"), none, move("d4", "d5"),
    ],
  }
}

fn notes(tab: BrowserTab) -> List<Text> { tab.texts(css("#notes p")) }

fn originally(tab: BrowserTab) -> Text? { tab.texts(css("#originally")).first() }

fn has_nothing_to_repeat(tab: BrowserTab) -> Bool {
  tab.is_disabled("As before") and not tab.has_text(css("body"), "Originally")
}

test "pressing it for every turn gives the original again" {
  tab = load_match(hunt())
  original_notes = notes(tab)
  expect not tab.is_visible("As before") and originally(tab) is none
  try_from(tab, 0)
  expect tab.is_visible("Originally: Indigo Brute went from d1 to d2.")
  for turn in 0..7 {
    expect originally(tab) == "Originally: {original_notes[6 - turn]}"
    tab.click("As before")
  }

  expect squares_with(tab, ".piece.indigo") == "b1 d5 f1"
  expect squares_with(tab, ".piece.rust") == "b7 d7 f7"
  expect tab.attribute(css(".rust .eggs"), "aria-label") == "2 eggs left"
  expect notes(tab) == original_notes and has_nothing_to_repeat(tab)
  expect saved_match(tab).choices == hunt().choices
}

test "a turn from an empty square is told but can't be repeated, and a repeat can be undone" {
  tab = load_match(hunt())
  try_from(tab, 0)
  for button in ["Wait", "As before"] { tab.click(button) }
  expect tab.name_of(square("d6")) == "d6, plains: Rust Prowler, size 3, stride 1, scales"
  expect originally(tab) == "Originally: Indigo Brute went from d2 to d3."
  expect tab.is_disabled("As before")
  for button in ["Undo", "Undo", "As before"] { tab.click(button) }
  expect saved_match(tab).choices == [move("d1", "d2")]
}

test "a capture whose prey has left is a plain move, which is saved and spares the original" {
  tab = load_match(hunt())
  try_from(tab, 5)
  move_piece(tab, "d5", "c5")
  expect originally(tab) == "Originally: Indigo Brute took a Prowler on d5."
  tab.click("As before")
  for _ in 0..2 {
    expect notes(tab)[0] == "Indigo Brute went from d4 to d5."
    expect tab.texts(css(".herd.rust b")) == ["4"]
    tab.reload()
  }

  tab.click("Back to the original")
  expect tab.is_visible("Looking back: turn 5 of 7.") and not tab.is_visible("As before")
  tab.click("Latest")
  expect tab.texts(css(".herd.rust b")) == ["3"]
}

test "another animal on the parent's square hatches the child, and is its parent" {
  tab = load_match(Record {
    opponent: none,
    choices: [move("b1", "c2"), none, hatch("c2", :smaller, "c3")],
  })

  try_from(tab, 0)
  move_piece(tab, "d1", "c2")
  for _ in 0..2 { tab.click("As before") }
  expect tab.name_of(square("c3")) == "c3, hills: Indigo Prowler, size 3, stride 1, scales"
  expect tab.attribute(css(".indigo .eggs"), "aria-label") == "2 eggs left"

  // The founder that began on d1 is in the middle of the tree, which runs from 36 to 346.
  tab.click("Family trees")
  wait(3s)
  expect tab.count(css(".indigo .branch")) == 1
  expect tab.count(css(`.indigo .branch[d^="M191.0 18.0"]`)) == 1
}

test "against the page, a second press doesn't take the page's turn" {
  tab = open_tab("/")
  begin(tab, "Tethys", "Keen")
  hatch_child(tab, "f1", "smaller", "g2")
  wait(2s)
  try_from(tab, 0)
  tab.double_click("As before")
  expect tab.is_visible("Rust is thinking…") and has_nothing_to_repeat(tab)
  expect saved_match(tab).choices == [hatch("f1", :smaller, "g2")]
  wait(5s)
  expect tab.has_text(css("#notes"), "Indigo Prowler hatched on g2: smaller.")
  expect squares_with(tab, ".piece.indigo") == "b1 d1 f1 g2"
  expect saved_match(tab).choices.size == 2 and has_nothing_to_repeat(tab)
}

test "it's off while looking back, and puts down a picked animal" {
  tab = load_match(hunt())
  try_from(tab, 4)
  tab.click("Back")
  expect has_nothing_to_repeat(tab)
  for button in ["Latest", square("b1")] { tab.click(button) }
  expect squares_with(tab, "[aria-pressed=true]") == "b1"
  tab.click("As before")
  expect squares_with(tab, ".piece.indigo") == "b1 d4 f1"
  expect squares_with(tab, "[aria-pressed=true]") == "" and tab.count(css(".inspector")) == 0
}

test "it drops a hint, even one that's still coming" {
  tab = load_match(hunt().tried_from(5))
  tab.click("Hint")
  if each(false, true) {
    wait(1s)
    expect tab.has_text(css(".prompt"), "Hint: ")
  }

  tab.click("As before")
  wait(3s)
  expect tab.is_visible("Indigo to play. Pick one of your animals.")
  expect tab.count(css(".hinted, .inspector")) == 0
}

test "it's disabled where the rules forbid the animal that's there to do the same" {
  // A Prowler's child can't be its own twin, and a founder can't go two squares.
  (original, trial, note): (List<Play?>, List<Play?>, Str) = each(
    (
      [move("d1", "d2"), none, hatch("d2", :smaller, "d3")],
      [hatch("d1", :smaller, "d2"), none],
      "Originally: Indigo Prowler hatched on d3: smaller.",
    ),
    (
      [hatch("d1", :longer_stride, "d2"), none, move("d2", "d4")],
      [move("d1", "d2"), none],
      "Originally: Indigo Brute went from d2 to d4.",
    ),
  )

  tab = load_match(Record {
    opponent: none,
    choices: trial,
    original: Original { choices: original, tried_from: 0 },
  })

  expect originally(tab) == note and tab.is_disabled("As before") and tab.is_enabled("Wait")
}

test "the note leaves out an age's toll, and a repeated turn can end the age and the trial" {
  // Everyone drowns at the twentieth wait, which the original's move had avoided.
  trial = waited(19)
  moves: List<Play?> = [move("d1", "d2"), move("d7", "d6")]
  original = Original { choices: moves + waits(20), tried_from: 0 }
  tab = load_match(Record { ..trial, original })
  tab.set_frame_rate(2)
  expect originally(tab) == "Originally: Rust waited."
  tab.click("As before")
  expect tab.is_visible("The Jurassic ends") and tab.is_visible("A draw, with 0 survivors each.")
  expect has_nothing_to_repeat(tab)
}

test "in a tab that fell behind, it only catches up" {
  trial = hunt().tried_from(2)
  newer = each(trial.with_turn(2, none), trial.cut(1), trial.without_original(), hunt())
  tab = load_match(trial)
  save_elsewhere(tab, newer, is_heard: false)
  tab.click("As before")
  expect saved_match(tab) == newer and tab.value("Shown turn") == "{newer.choices.size}"
}

// Its last note is about the longest there is, and takes two lines on a phone.
fn wordy_match() -> Record {
  Record {
    opponent: none,
    choices: [
      hatch("d1", :more_plumage, "d2"), none, hatch("d2", :longer_stride, "d3"), none,
      hatch("d3", :shorter_stride, "d4"),
    ],
  }
}

test "the board, the timeline, the button and the note are in sight together, and stay put" {
  set_time_limit(120s)
  (width, height) = each((1280, 850), (390, 800))
  window = window_of(width, height)
  original = each(hunt(), wordy_match())

  // A touch screen makes every button taller.
  is_phone = width == 390
  tab = if is_phone { load_on_phone(original) } else { load_on_desktop(original) }
  try_from(tab, 0)
  parts = css(".board, .timeline, .prompt button")
  at_start = tab.bounding_boxes(parts)
  expect at_start.size == 5 and at_start.all(box => is_inside(box, window))
  for _ in original.choices {
    note = tab.bounding_box(css("#originally"))
    expect is_inside(note, tab.bounding_box(css(".prompt"))) and is_inside(note, window)
    if is_phone { tab.tap("As before") } else { tab.click("As before") }
    expect tab.bounding_boxes(parts) == at_start and not tab.overflows_horizontally(css("html"))
  }

  expect saved_match(tab).choices == original.choices
  tab.click("Back")
  expect tab.bounding_boxes(parts) == at_start
}

test "it works by keyboard, and a key that's held down takes one turn" {
  tab = load_match(hunt().tried_from(0))
  tab.press_in("Hint", "shift+tab")
  for key in ["enter", "space"] {
    tab.key_down(key)
    for _ in 0..3 { tab.key_repeat(key) }
    tab.key_up(key)
  }

  expect saved_match(tab).choices == hunt().choices[..2]
}

test "it has the focus again after the page's reply, unless the player has gone elsewhere" {
  tab = load_match(waited(8, opponent: :gentle).tried_from(0))
  tab.focus("As before")
  for turns in [2, 4] {
    tab.press("enter")
    wait(2s)
    expect saved_match(tab).choices.size == turns and tab.is_focused("As before")
  }

  tab.press("enter")
  tab.focus(square("d1"))
  wait(2s)
  expect tab.is_enabled("As before") and tab.is_focused(square("d1"))
}
