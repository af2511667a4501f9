import random
import test_tabs { BrowserTab, css, open_tab, wait }
import ../helpers {
  finished_match, go_to_turn, let_turns_pass, load_match, move_piece, save_elsewhere, saved_match,
  square, squares_with, try_from, waited,
}
import ../opponent/search { Skill, decide }
import ../record { Original, Record }
import ../rules/board { Side }
import ../rules/helpers as rule_helpers { move, waits }
import ../rules/history { replay }
import ../rules/position { Play }
import ../rules/worlds { World }

with test_tabs

// Rust's last founder steps out of the flood, where it had waited.
fn rescue() -> BrowserTab {
  tab = load_match(finished_match())
  tab.set_frame_rate(2)
  expect tab.is_disabled("Try from here") and not tab.is_visible("Trial")
  try_from(tab, 19)
  move_piece(tab, "b7", "b6")
  tab
}

fn expect_rescued(tab: BrowserTab) {
  expect squares_with(tab, ".piece") == "b6 g2" and tab.value("Shown turn") == "20"
  expect tab.texts(css(".age[aria-current=step] strong")) == ["Cretaceous"]
  expect tab.is_visible("Indigo to play. Pick one of your animals.")
}

test "a trial is saved, and however it's undone or tried again, its original is as it was" {
  tab = rescue()
  expect_rescued(tab)
  tab.reload()
  expect_rescued(tab)
  expect tab.is_visible("Trial")
  for _ in 0..3 { tab.click("Undo") }
  expect saved_match(tab).choices.size == 17
  try_from(tab, 0)
  tab.click("Wait")
  expect saved_match(tab).choices == [none]

  tab.click("Back to the original")
  expect tab.is_visible("Looking back: turn 19 of 20.") and not tab.is_visible("Trial")
  tab.click("Forward")
  expect tab.is_visible("Indigo wins, with 1 survivor to 0.") and tab.count(css(".title-card")) == 0
  wait(5s)
  expect saved_match(tab) == finished_match() and tab.count(css("dialog")) == 0
}

test "a trial has its own title cards and ending, even if it repeats the original" {
  tab = load_match(finished_match())
  tab.set_frame_rate(2)
  try_from(tab, 10)
  expect tab.count(css(".title-card")) == 0
  let_turns_pass(tab, 10)
  expect tab.is_visible("The Jurassic ends")
  wait(4s)
  expect tab.texts(css("dialog header :is(strong, h2)"))
    == ["Trial", "Indigo wins, with 1 survivor to 0."]
}

test "a tab that's looking back stays through another's Undo, and follows a trial from earlier" {
  (first, second) = (load_match(finished_match()), open_tab("/"))
  go_to_turn(first, 5)
  second.click("Undo")
  expect first.is_visible("Looking back: turn 5 of 19.")
  try_from(second, 3)
  expect first.is_visible("Trial") and first.value("Shown turn") == "3"
  expect first.is_visible("Rust to play. Pick one of your animals.")
}

const warning = "This drops the trial and its original."

test "the page opens a trial with one turn, and New match warns for the original's sake" {
  tab = load_match(Record { opponent: :keen, side: :rust, seed: 7 })
  wait(1s)
  tab.click("Wait")
  wait(1s)
  try_from(tab, 0)
  wait(5s)
  expect saved_match(tab).choices == [decide(World.pangaea.opening(), :keen, 7).choice]
  expect tab.is_disabled("Undo") and tab.texts(css(".herd small")) == ["the page, keen", "you"]
  tab.click("New match")
  expect tab.is_visible(warning)
  tab.click("Begin")
  expect saved_match(tab).original is none and not tab.is_visible("Trial")
}

test "New match has the one warning in any trial, even one that this tab hasn't heard of" {
  set_time_limit(120s)

  // Everyone has drowned after twenty waits.
  (trial, original) = (each(0, 5, 20), each(1, 5, 20))
  record = Record {
    opponent: each(none, Skill.gentle),
    choices: waits(trial),
    original: Original { choices: waits(original), tried_from: 0 },
  }

  tab = open_tab("/")
  save_elsewhere(tab, record, is_heard: each(true, false))
  tab.click("New match")
  expect tab.texts(css("dialog footer p")) == [warning]
}

test "Play again warns of a finished trial's original, and Cancel keeps it" {
  set_time_limit(120s)
  tab = load_match(finished_match())
  tab.set_frame_rate(1)
  try_from(tab, 0)
  tab.click("New match")
  expect tab.texts(css("dialog footer p")) == [warning]
  tab.click("Cancel")
  for _ in 0..20 { tab.click("As before") }
  wait(4s)
  tab.click("Play again")
  expect tab.texts(css("dialog footer p")) == [warning]
  tab.press_in("Pangaea", "enter")
  for button in ["Cancel", "Back to the original"] { tab.click(button) }
  expect tab.is_visible("Looking back: turn 0 of 20.") and saved_match(tab) == finished_match()
}

test "a turn that the page owes the original waits for it, and is then taken once" {
  tab = load_match(Record { opponent: :gentle })
  tab.click("Wait")
  wait(each(0ms, 600ms))
  try_from(tab, 0)
  wait(5s)
  expect saved_match(tab).choices == [] and saved_match(tab).original?.choices.size == 1
  tab.click("Back to the original")
  wait(5s)
  expect tab.is_visible("Looking back: turn 0 of 2.")
}

test "Keep this line asks, and then makes the trial the match" {
  tab = rescue()
  trial = saved_match(tab)
  for button in ["Keep this line", "Cancel"] { tab.click(button) }
  expect saved_match(tab) == trial and tab.is_visible("Trial")
  for button in ["Keep this line", "Drop the original"] { tab.click(button) }
  for _ in 0..2 {
    expect not tab.is_visible("Trial") and not tab.is_visible("Back to the original")
    expect_rescued(tab)
    tab.reload()
  }

  expect saved_match(tab) == finished_match().with_turn(19, move("b7", "b6"))
}

test "the page's reply and the trial's ending don't disturb the question" {
  tab = load_match(waited(20, opponent: :gentle))
  tab.set_frame_rate(2)
  try_from(tab, 19)
  tab.click("Keep this line")
  wait(6s)
  expect saved_match(tab).choices.size == 20 and tab.count(css("dialog")) == 1
  tab.click("Drop the original")
  wait(1s)
  expect saved_match(tab).original is none and tab.is_visible("Play again")
}

const short_trial = Record {
  opponent: none,
  choices: waits(4),
  original: Original { choices: waits(8), tried_from: 2 },
}

// Another tab has taken a turn back, gone back to the original, or kept the trial and tried again.
fn changed_elsewhere() -> Record {
  each(
    short_trial.cut(3),
    short_trial.without_trial(),
    short_trial.without_original().tried_from(4),
  )
}

test "the question is withdrawn if another tab changes what it's about" {
  tab = load_match(short_trial)
  tab.click("Keep this line")
  expect tab.is_visible("Drop the original")
  newer = changed_elsewhere()
  save_elsewhere(tab, newer)
  expect tab.count(css("dialog")) == 0 and saved_match(tab) == newer
}

test "in a tab that fell behind, each of a trial's buttons only catches up" {
  set_time_limit(120s)
  button = each("Try from here", "Back to the original", "Keep this line", "Drop the original")
  tab = load_match(short_trial)
  go_to_turn(tab, 1)
  if button == "Drop the original" { tab.click("Keep this line") }
  newer = changed_elsewhere()
  save_elsewhere(tab, newer, is_heard: false)
  tab.click(button)
  expect saved_match(tab) == newer and tab.count(css("dialog")) == 0
  expect tab.is_visible("Looking back: turn 1 of {newer.choices.size}.")
}

test "a hint for an earlier turn can be followed in a trial from it" {
  tab = load_match(Record { ..waited(3), seed: 7 })
  for button in ["First", "Hint"] { tab.click(button) }
  wait(1s)
  for button in ["Try from here", css(".hinted")] { tab.click(button) }
  expect saved_match(tab).choices == [decide(World.pangaea.opening(), :fierce, 7).choice]
}

test "on a phone, the board stays in sight when a trial begins with an animal picked" {
  tab = load_match(short_trial)
  tab.resize(390, 800)
  go_to_turn(tab, 0)
  tab.click(square("d1"))
  board = tab.bounding_box(css(".board"))
  tab.click("Try from here")
  expect tab.is_focused(square("d1")) and tab.bounding_box(css(".board")) == board
}

// The match as the ticket tells it. A tab's place is none while it shows the latest.
type Model {
  side: Side,
  line: List<Play?> = [],
  original: Original? = none,
  places: List<Int?> = [none, none],
}

// The page takes any turn that it owes. A tab keeps its place if nothing up to there has changed.
fn Model.go_on_from(edit self, line: [Play?]) {
  for edit place in @places {
    if place is some(turn) and (turn >= line.size or line[..turn] != @line[..turn]) { place = none }
  }

  @line = copy line
  position = replay(:pangaea, line).position
  if position.mover() != @side { @line.push(decide(position, :gentle, 3).choice) }
}

// The player only ever waits, so any turn of theirs that the original has can be repeated.
fn Model.can_repeat(self, tab: Int) -> Bool {
  @places[tab] is none and @original is some(original) and @line.size < original.choices.size
}

type Deed = wait | undo | look_back | latest | try_again | as_before | go_back | keep | reload

test "from two tabs at once, trials and looking back follow a plain model" {
  set_time_limit(120s)
  var model = Model { side: each(Side.all) }
  var rng = random.new(each(0..2))
  model.go_on_from([])
  tabs = [load_match(Record { opponent: :gentle, side: model.side, seed: 3 }), open_tab("/")]
  for tab in tabs { tab.set_frame_rate(1) }
  wait(1s)
  var done = Set<Deed>()
  for _ in 0..40 {
    index = rng.below(2)
    (tab, place, line) = (tabs[index], model.places[index], copy model.line)
    expect tab.is_enabled("Wait") == (place is none)
    expect tab.is_enabled("Undo") == (place is none and line.size >= 2)
    possible = Deed.all.filter(deed => match deed {
      :wait => place is none and line.size < 16
      :undo => place is none and line.size >= 2
      :look_back => line.size > 0
      :latest | :try_again => place is not none
      :as_before => model.can_repeat(index)
      :go_back | :keep => model.original is not none
      :reload => place is not none
    })

    // A deed that hasn't been tried yet comes first.
    deed = possible.first_where(it => not done.has(it)) else possible[rng.below(possible.size)]
    done.add(deed)
    match deed {
      :wait | :as_before => {
        tab.click(if deed == :wait { "Wait" } else { "As before" })
        model.go_on_from(line + [none])
      }
      :undo => {
        tab.click("Undo")
        model.go_on_from(line[..line.size - 2])
      }
      :look_back => {
        turn = rng.below(line.size)
        go_to_turn(tab, turn)
        model.places[index] = turn
      }
      :latest | :reload => {
        if deed == :latest { tab.click("Latest") } else { tab.reload() }
        model.places[index] = none
      }
      :try_again => {
        turn = place else panic("it isn't looking back")
        tab.click("Try from here")
        if model.original is none {
          model.original = Original { choices: line, tried_from: turn }
        }

        model.go_on_from(line[..turn])
      }
      :go_back => {
        original = model.original.take() else panic("it isn't a trial")
        tab.click("Back to the original")
        model.go_on_from(original.choices)
        model.places[index] = original.tried_from
      }
      :keep => {
        for button in ["Keep this line", "Drop the original"] { tab.click(button) }
        model.original = none
      }
    }

    wait(1s)
    expect saved_match(tab).choices == model.line and saved_match(tab).original == model.original
    for at, other in tabs {
      expect other.value("Shown turn") == "{model.places[at] else model.line.size}"
      expect other.is_visible("Trial") == (model.original is not none)
      expect other.is_visible("Originally: {model.side.title} waited.") == model.can_repeat(at)
      if model.original is not none { expect other.is_enabled("As before") == model.can_repeat(at) }
    }
  }

  expect done.size == Deed.all.size
}
