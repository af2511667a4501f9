// The page's own turns. It takes them by itself, whichever turn the tab is showing.
import ../opponent/search { Decision }
import ../record { Record }
import ../searcher { think }
import ./latest

pub live is_due =
  not latest.position.is_over() and latest.position.mover() == latest.record.pages_side()

// The page's latest search, and the record that it led to. It's shown only while that's current.
var searched: (Decision, Record)? = none

pub live last_search: Decision? = match @searched {
  some((decision, outcome)) if outcome == latest.record => decision
  else => none
}

task take_turn {
  run while @is_due
  restart on latest.record

  // The player's own move is given time to play out.
  skill = latest.record.opponent else return
  await sleep(700ms)
  decision = await think(latest.record, skill)
  if latest.save_or_catch_up(latest.with_turn(decision.choice)) {
    @searched = (decision, latest.record)
  }
}
