import test_tabs { wait }
import ./helpers { load_match, saved_match }
import ./rules/position { Play }

const against_keen = Record { opponent: :keen, seed: 7 }

fn usual_reply() -> Play? { decide(replay(:pangaea, [none]).position, :keen, 7).choice }

test "if the search's download is refused, the reply is the usual one"
    with test_tabs, Searcher = Refused {} {
  tab = load_match(against_keen)
  tab.click("Wait")
  wait(1s)
  expect Searcher.search.calls.size == 1
  expect saved_match(tab).choices == [none, usual_reply()]
}

data Refused {}

Refused is Searcher {
  fn search(self, _record: Record, _skill: Skill) -> Searcher.search { :ok(none) }
}
