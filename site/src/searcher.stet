// Searches in a worker, so that the page stays lively. The browser has to download that worker
// first, and this is a port so that a test can make that go wrong.
import worker
import ./record { Record }
import ./opponent/search { Decision, Skill, decide }
import ./rules/history { replay }

// It's given the record, since a Position has private fields and can't be passed to a test's fake.
// The answer is none if the download is refused. The time limit leaves the page room to search by
// itself, and still answer within five seconds.
pub port Searcher {
  search(record: Record, skill: Skill) within 2s -> Decision?
}

pub data InWorker {}

pub InWorker is Searcher {
  fn search(self, record: Record, skill: Skill) -> Searcher.search {
    (position, seed) = (replay(record.world, record.choices).position, record.seed)
    :ok(await worker.run(() => decide(position, skill, seed)))
  }
}

// Chooses the turn that follows these. If the worker gives no answer, the search is made here.
pub fn think(so_far: Record, skill: Skill) -> Decision {
  if await Searcher.search(so_far, skill) is :ok(some(found)) { return found }
  decide(replay(so_far.world, so_far.choices).position, skill, so_far.seed)
}
