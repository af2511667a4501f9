// Tabs that share a match, including one that has fallen behind.
import random
import test_tabs { css, open_tab, wait }
import ./helpers {
  egg, go_to_turn, hatch_child, load_match, move_piece, save_elsewhere, saved_match, square,
  squares_with, waited,
}
import ./opponent/search { decide }
import ./record { Original, Record }
import ./rules/board { Side }
import ./rules/helpers as rule_helpers { move }
import ./rules/history { replay }
import ./rules/position { Play }
import ./rules/worlds { World }

with test_tabs

test "two tabs share a match, and the page replies once though both are thinking" {
  (first, second) = (open_tab("/"), open_tab("/"))
  second.click(square("b1"))
  second.click(egg("smaller"))
  move_piece(first, "d1", "d2")
  wait(5s)
  expect squares_with(first, ".piece") == squares_with(second, ".piece")
  expect second.is_visible("Move your Brute, or choose a child to hatch.")
  second.click("Undo")
  expect second.is_disabled("Undo")
}

test "a reply from a tab that fell behind doesn't erase the turns played since" {
  tab = load_match(Record { opponent: :gentle })
  tab.click("Wait")
  newer = waited(12, opponent: :gentle)
  save_elsewhere(tab, newer, is_heard: false)
  wait(5s)
  expect saved_match(tab).choices.size == 12
  expect tab.count(css(".chronicle small")) == 0
}

type LateStep = move | hatch | wait | undo | reply

test "whatever a tab that fell behind does, it keeps the newer match and catches up" {
  step = each(LateStep.all)
  shown = waited(2 + Int(step == :reply), opponent: :gentle)

  // The other tab has played on, taken turns back, replaced them or begun another match.
  newer = each(
    Record { ..shown, choices: [none, none, move("d1", "d2"), none] },
    Record { ..shown, choices: [] },
    Record { ..shown, choices: [move("f1", "f2"), none] },
    Record { ..shown, world: :tethys, choices: [none, none] },
    Record { ..shown, opponent: none },
  )

  tab = load_match(shown)
  tab.set_frame_rate(2)
  save_elsewhere(tab, newer, is_heard: false)
  match step {
    :move => move_piece(tab, "b1", "b2")
    :hatch => hatch_child(tab, "b1", "smaller", "b2")
    :wait => tab.click("Wait")
    :undo => tab.click("Undo")
    :reply => {}
  }

  wait(2s)
  expect saved_match(tab) == newer
  expect tab.screen() == open_tab("/").screen()
}

type TurnStep = wait | undo | move_enemy | reload | pause_briefly | let_page_reply

test "on either side, and from either of two tabs, the player and the page keep to their own turns" {
  set_time_limit(120s)
  side = each(Side.all)
  var rng = random.new(each(0..3))
  tabs = [load_match(Record { opponent: :gentle, side, seed: 3 }), open_tab("/")]
  for tab in tabs { tab.set_frame_rate(1) }

  // The player's only legal turn is to wait, so the whole match follows from how many waits stand.
  var waits = 0
  for _ in 0..40 {
    tab = tabs[rng.below(2)]
    position = replay(:pangaea, saved_match(tab).choices).position
    expect tab.is_enabled("Wait") == (position.mover() == side)
    expect tab.is_enabled("Undo") == (waits > 0)
    match TurnStep.all[rng.below(TurnStep.all.size)] {
      :wait => if position.mover() == side {
        tab.click("Wait")
        waits += 1
      }
      :undo => if waits > 0 {
        tab.click("Undo")
        waits -= 1
      }
      :move_enemy => if side == :rust {
        move_piece(tab, "f1", "g2")
      } else {
        move_piece(tab, "b7", "a6")
      }
      :reload => tab.reload()
      :pause_briefly => wait(705ms)
      :let_page_reply => wait(2s)
    }
  }

  var expected = List<Play?>(), position = World.pangaea.opening()
  for _ in 0..2 * waits + Int(side == :rust) {
    choice: Play? = if position.mover() == side {
      none
    } else {
      decide(position, :gentle, 3).choice
    }

    expected.push(choice)
    position = position.after(choice)
  }

  wait(5s)
  expect saved_match(tabs[0]).choices == expected
}

// What two tabs should hold, by README.md's rules for looking back and trials. It uses none of
// Record's methods or the page's state, so that a slip there shows up. A tab's place is none while
// it shows the latest.
type Model {
  side: Side,
  line: List<Play?> = [],
  original: Original? = none,
  places: List<Int?> = [none, none],
}

// The page takes any turn that it owes. A tab keeps its place if nothing up to there has changed.
fn Model.go_on_from(edit self, line: [Play?]) {
  for edit place in @places {
    if place is some(turn) and (turn >= line.size or line[..turn] != @line[..turn]) { place = none }
  }

  @line = copy line
  position = replay(:pangaea, line).position
  if position.mover() != @side { @line.push(decide(position, :gentle, 3).choice) }
}

// The player only ever waits, so any turn of theirs that the original has can be repeated.
fn Model.can_repeat(self, tab: Int) -> Bool {
  @places[tab] is none and @original is some(original) and @line.size < original.choices.size
}

type TrialStep = wait | undo | look_back | latest | try_again | as_before | go_back | keep | reload

test "from two tabs at once, trials and looking back follow a plain model" {
  set_time_limit(120s)
  var model = Model { side: each(Side.all) }
  var rng = random.new(each(0..2))
  model.go_on_from([])
  tabs = [load_match(Record { opponent: :gentle, side: model.side, seed: 3 }), open_tab("/")]
  for tab in tabs { tab.set_frame_rate(1) }
  wait(1s)
  var done = Set<TrialStep>()
  for _ in 0..40 {
    index = rng.below(2)
    (tab, place, line) = (tabs[index], model.places[index], copy model.line)
    expect tab.is_enabled("Wait") == (place is none)
    expect tab.is_enabled("Undo") == (place is none and line.size >= 2)
    possible = TrialStep.all.filter(step => match step {
      :wait => place is none and line.size < 16
      :undo => place is none and line.size >= 2
      :look_back => line.size > 0
      :latest | :try_again => place is not none
      :as_before => model.can_repeat(index)
      :go_back | :keep => model.original is not none
      :reload => place is not none
    })

    // A step that hasn't been tried yet comes first.
    step = possible.first_where(it => not done.has(it)) else possible[rng.below(possible.size)]
    done.add(step)
    match step {
      :wait | :as_before => {
        tab.click(if step == :wait { "Wait" } else { "As before" })
        model.go_on_from(line + [none])
      }
      :undo => {
        tab.click("Undo")
        model.go_on_from(line[..line.size - 2])
      }
      :look_back => {
        turn = rng.below(line.size)
        go_to_turn(tab, turn)
        model.places[index] = turn
      }
      :latest | :reload => {
        if step == :latest { tab.click("Latest") } else { tab.reload() }
        model.places[index] = none
      }
      :try_again => {
        turn = place else panic("it isn't looking back")
        tab.click("Try from here")
        if model.original is none {
          model.original = Original { choices: line, tried_from: turn }
        }

        model.go_on_from(line[..turn])
      }
      :go_back => {
        original = model.original.take() else panic("it isn't a trial")
        tab.click("Back to the original")
        model.go_on_from(original.choices)
        model.places[index] = original.tried_from
      }
      :keep => {
        for button in ["Keep this line", "Drop the original"] { tab.click(button) }
        model.original = none
      }
    }

    wait(1s)
    expect saved_match(tab).choices == model.line and saved_match(tab).original == model.original
    for at, other in tabs {
      expect other.value("Shown turn") == "{model.places[at] else model.line.size}"
      expect other.is_visible("Trial") == (model.original is not none)
      expect other.is_visible("Originally: {model.side.title} waited.") == model.can_repeat(at)
      if model.original is not none { expect other.is_enabled("As before") == model.can_repeat(at) }
    }
  }

  expect done.size == TrialStep.all.size
}
