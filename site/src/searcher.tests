import sim
import test_tabs { becomes_true, css, wait }
import ./helpers { load_match, saved_match, squares_with }
import ./rules/helpers as rule_helpers { move }
import ./rules/position { Play }

// Its delay also stretches the test's own waits, so a test has to time the page by the clock.
data Download { time: Duration = 0s, is_refused: Bool = false }

Download is Searcher {
  fn search(self, record: Record, skill: Skill) -> Searcher.search {
    Sim.delay(@time.ms())
    if @is_refused { return :ok(none) }
    :ok(decide(replay(record.world, record.choices).position, skill, record.seed))
  }
}

const against_keen = Record { opponent: :keen, seed: 7 }

fn usual_reply() -> Play? { decide(replay(:pangaea, [none]).position, :keen, 7).choice }

test "if the search's download is refused, the reply is the usual one"
    with test_tabs, Searcher = Download { is_refused: true } {
  tab = load_match(against_keen)
  tab.click("Wait")
  wait(1s)
  expect Searcher.search.calls.size == 1
  expect saved_match(tab).choices == [none, usual_reply()]
}

test "if the download hangs, the usual reply comes in time, and the late answer plays nothing"
    with test_tabs, Searcher = Download { time: 15s } {
  tab = load_match(against_keen)
  tab.set_frame_rate(2)
  start = Clock.now()
  tab.click("Wait")
  expect becomes_true(5s, () => saved_match(tab).choices.size == 2)
  expect Clock.now() - start <= 5s
  wait(20s)
  expect saved_match(tab).choices == [none, usual_reply()]
}

test "however and whenever the download ends, a hint and a reply are prompt and as usual"
    with test_tabs,
      Searcher = Download {
        time: each(0s, 1900ms, 2100ms, 4500ms, 1h),
        is_refused: each(false, true),
      } {
  choices: List<Play?> = [move("d1", "d2"), move("d7", "d6")]
  position = replay(:gondwana, choices).position
  hint = decide(position, :fierce, 7).choice
  reply = decide(position.after(hint), :keen, 7).choice
  tab = load_match(Record { ..against_keen, world: :gondwana, choices })
  tab.set_frame_rate(2)

  for (button, answer) in [("Hint", css(".hinted")), (css(".hinted"), css(".chronicle small"))] {
    start = Clock.now()
    tab.click(button)
    expect becomes_true(5s, () => tab.is_visible(answer))
    expect Clock.now() - start <= 5s
  }

  wait(10s)
  expect saved_match(tab).choices == choices + [hint, reply]
}

test "if the download is refused, a hint for an earlier turn is still that turn's"
    with test_tabs, Searcher = Download { is_refused: true } {
  hint = decide(replay(:pangaea, []).position, :fierce, 7).choice else panic("the hint is a wait")
  tab = load_match(Record { opponent: none, seed: 7, choices: [move("d1", "d2")] })
  for button in ["First", "Hint"] { tab.click(button) }
  wait(1s)
  expect squares_with(tab, ".hinted") == hint.to.name()
}
