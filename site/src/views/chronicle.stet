// What has happened so far, with the latest turn first.
import page
import ../rules/extinction
import ../state/controls
import ../state/latest
import ../state/reply
import ../state/shown
import ../words { tell, toll }

pub view Chronicle() {
  live earlier_turn: Int? = if shown.is_looking_back { shown.turn } else { none }

  // This scrolls the notes alone. Scrolling the page too would take a phone's board out of sight.
  task reveal_shown_turn {
    restart on @earlier_turn

    if @earlier_turn is none {
      Window.scroll("notes", 0, 0)
      return
    }

    await next_draw()
    window = page.rect("#notes") else return
    top = page.rect("#notes p") else return
    note = page.rect("#notes p:has([aria-current=step])") else return
    if window.y <= note.y and note.y + note.height <= window.y + window.height { return }
    Window.scroll("notes", 0, (note.y - top.y).to_int_clamped(0, Int.max_value()))
  }

  <section class="panel chronicle">
    <h2>"Field notes"</h2>
    <div id="notes" role="log" aria-label="Field notes">
      for report in latest.history.reports.reversed() {
        if report.extinction is some(extinction) {
          <Note turn={report.turn} class="toll">
            "The {extinction.age.name} ended. {toll(extinction)}"
          </Note>
        }
        <Note turn={report.turn} class={report.side.name}>{tell(report)}</Note>
      }
      <Note turn={0}>"The match began."</Note>
    </div>
    if reply.last_search is some(search) {
      side = latest.record.side.other()
      moves = search.moves.with_noun("move", "moves")
      hatchings = search.hatchings.with_noun("hatching", "hatchings")
      futures = search.positions_judged.with_noun("future", "futures")
      <small>
        "{side.title} weighed {moves} and {hatchings}, and judged {futures} against the calendar."
      </small>
    }
  </section>
}

view Note(turn: Int, children: view(), ...p) {
  <p data-turn="{turn}" ...>
    <button
      class="plain"
      aria-current={if turn == shown.turn { "step" } else { "false" }}
      on.click={controls.go_to(turn)}
    >
      children()
    </button>
  </p>
}
