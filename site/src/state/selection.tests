import test_tabs { BrowserTab, css, wait }
import ../helpers {
  egg, go_to_turn, let_turns_pass, load_match, move_piece, saved_match, square, squares_with,
  two_players, waited,
}
import ../opponent/search { decide }
import ../record { Record }
import ../rules/worlds { World }

with test_tabs

test "a nest is marked red only if that child could be taken there" {
  tab = two_players()
  for (from, to) in [("d1", "d2"), ("d7", "d6"), ("d2", "d3"), ("d6", "e5")] {
    move_piece(tab, from, to)
  }

  tab.click(square("d3"))
  expect squares_with(tab, ".risky") == ""
  tab.click(egg("smaller"))
  expect squares_with(tab, ".risky") == "d4 e4"
  expect tab.is_visible("Hatch on d4, peaks, in reach of an enemy")
}

test "a hint sets up a play, and the player makes it" {
  tab = two_players()
  let_turns_pass(tab, 19)
  tab.click("Hint")
  wait(1s)
  expect tab.count(css(".piece")) == 6
  tab.click(css(".hinted.target"))
  expect tab.is_visible("Rust wins, with 1 survivor to 0.")
}

test "a hint that comes after the turn is over is dropped" {
  tab = two_players()
  let_turns_pass(tab, 17)
  tab.click("Hint")
  let_turns_pass(tab, 1)
  wait(1s)
  expect tab.count(css(".hinted")) == 0
  expect tab.is_visible("Indigo to play. Pick one of your animals.")
}

test "following a hint makes Fierce's play, whether that's a move, a hatching or a wait" {
  set_time_limit(120s)
  tab = load_match(Record { world: :tethys, opponent: none, seed: 1 })
  tab.set_frame_rate(2)
  var position = World.tethys.opening(), kinds = Set<Text>()
  while not position.is_over() {
    choice = decide(position, :fierce, 1).choice
    tab.click("Hint")
    wait(100ms)
    if choice is some(play) {
      verb = if play.mutation is none { "move to" } else { "hatch this child on" }
      kinds.add(verb)
      expect tab.is_visible("Hint: {verb} {play.to.name()}.")
      tab.click(css(".hinted"))
    } else {
      kinds.add("wait")
      expect tab.is_visible("Hint: it's best to wait.")
      tab.click("Wait")
    }

    expect saved_match(tab).choices[position.turn..] == [choice]
    position = position.after(choice)
  }

  // Fierce seldom waits. If it is tuned, this test may need another world or seed.
  expect kinds.size == 3
}

// The words of a hint, and the squares and the child that it marks.
fn ask_for_hint(tab: BrowserTab) -> List<Text> {
  tab.click("Hint")
  wait(100ms)
  words = tab.texts(css(".prompt p")).join("").cut_text("Hint: ").1 else panic("no hint came")
  marks = ["[aria-pressed=true]", ".hinted", ".risky"].map(mark => squares_with(tab, mark))
  marks + [words] + tab.texts(css(".egg[aria-pressed=true]"))
}

test "looking back, Hint gives what it gave then, just where a person was to play" {
  set_time_limit(120s)
  tab = load_match(Record { opponent: :keen, side: :rust, seed: 7 })
  tab.set_frame_rate(2)
  var hints = List<List<Text>>()
  for _ in 0..2 {
    wait(1s)
    hints.push(ask_for_hint(tab))
    tab.click("Wait")
  }

  wait(1s)
  played = saved_match(tab)
  expect hints[0] != hints[1] and hints.any(hint => hint[3].starts_with("hatch"))
  for turn in 0..5 {
    go_to_turn(tab, turn)
    expect tab.is_enabled("Hint") == (turn % 2 == 1)
    if turn % 2 == 0 { continue }
    expect ask_for_hint(tab) == hints[turn / 2]
    expect tab.is_visible("Looking back: turn {turn} of 5.")
    expect tab.count(css(".egg:enabled")) == 0
    tab.click(css(".hinted"))
    expect saved_match(tab) == played
  }
}

test "leaving a turn drops its hint, even one that's still coming" {
  tab = load_match(waited(4))
  go_to_turn(tab, 2)
  tab.click("Hint")
  if each(false, true) {
    wait(1s)
    expect tab.count(css(".hinted")) == 1
  }

  for step in each(["Back"], ["Latest"], ["Back", "Forward"]) { tab.click(step) }
  wait(5s)
  expect tab.count(css(".hinted, .inspector")) == 0 and not tab.has_text(css(".prompt p"), "Hint")
}

test "a hint for an earlier turn outlasts the page's reply" {
  tab = load_match(Record { opponent: :keen })
  for button in ["Wait", "First"] { tab.click(button) }
  tab.click("Hint")
  wait(5s)
  expect tab.is_visible("Looking back: turn 0 of 2.") and tab.count(css(".hinted")) == 1
}
