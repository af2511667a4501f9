import test_tabs { css, wait }
import ./helpers {
  egg, hatch_child, let_turns_pass, load_match, move_piece, saved_match, square, squares_with,
  two_players,
}
import ./opponent/search { decide }
import ./record { Record }
import ./rules/worlds { World }

with test_tabs

test "a nest is marked red only if that child could be taken there" {
  tab = two_players()
  for (from, to) in [("d1", "d2"), ("d7", "d6"), ("d2", "d3"), ("d6", "e5")] {
    move_piece(tab, from, to)
  }

  tab.click(square("d3"))
  expect squares_with(tab, ".risky") == ""
  tab.click(egg("smaller"))
  expect squares_with(tab, ".risky") == "d4 e4"
  expect tab.is_visible("Hatch on d4, peaks, in reach of an enemy")
}

test "a hint sets up a play, and the player makes it" {
  tab = two_players()
  let_turns_pass(tab, 19)
  tab.click("Hint")
  wait(1s)
  expect tab.count(css(".piece")) == 6
  tab.click(css(".hinted.target"))
  expect tab.is_visible("Rust wins, with 1 survivor to 0.")
}

test "a hint that comes after the turn is over is dropped" {
  tab = two_players()
  let_turns_pass(tab, 17)
  tab.click("Hint")
  let_turns_pass(tab, 1)
  wait(1s)
  expect tab.count(css(".hinted")) == 0
  expect tab.is_visible("Indigo to play. Pick one of your animals.")
}

test "following a hint makes Fierce's play, whether that's a move, a hatching or a wait" {
  set_time_limit(120s)
  tab = load_match(Record { world: :tethys, opponent: none, seed: 1 })
  tab.set_frame_rate(2)
  var position = World.tethys.opening(), kinds = Set<Text>()
  while not position.is_over() {
    choice = decide(position, :fierce, 1).choice
    tab.click("Hint")
    wait(100ms)
    if choice is some(play) {
      verb = if play.mutation is none { "move to" } else { "hatch this child on" }
      kinds.add(verb)
      expect tab.is_visible("Hint: {verb} {play.to.name()}.")
      tab.click(css(".hinted"))
    } else {
      kinds.add("wait")
      expect tab.is_visible("Hint: it's best to wait.")
      tab.click("Wait")
    }

    expect saved_match(tab).choices[position.turn..] == [choice]
    position = position.after(choice)
  }

  // Fierce seldom waits. If it is tuned, this test may need another world or seed.
  expect kinds.size == 3
}
