import widgets/dialog
import ./searcher { InWorker, Searcher }
import ./state/controls
import ./state/latest
import ./state/selection
import ./state/shown
import ./state/trial
import ./views/inspector { Inspector }
import ./views/toolbar { Toolbar }
import ./views/calendar_view { CalendarView }
import ./views/chronicle { Chronicle }
import ./views/guide { Welcome }
import ./views/herds { Herds }
import ./views/prompt { Prompt }
import ./views/board_view { BoardView }
import ./views/timeline { Timeline }
import ./views/trial_bar { TrialBar }

with Searcher = InWorker {}

// The original is dropped only once the player has agreed to it.
claim before trial.drop_original() { dialog.confirm returned true }

view Page() {
  <div class="page light" on.keydown.escape={controls.press_escape()}>
    <header>
      <h1>"From Claws " <em>"to"</em> " Feathers"</h1>
      if trial.is_on { <TrialBar/> }
      <Toolbar/>
    </header>
    <main class="table">
      <CalendarView/>
      <div class="middle">
        <Prompt/>
        <BoardView
          board={shown.position.board}
          recent={shown.recent_reports}
          old_turns={shown.old_turns}
        />
      </div>
      <Timeline/>
      <aside class="margin">
        <Herds/>
        if selection.animal is some(animal) {
          <Inspector animal={animal}/>
        } else if latest.position.age_index() == 0 {
          <Welcome/>
        }
        if latest.turn > 0 { <Chronicle/> }
      </aside>
    </main>
    <dialog.ConfirmDialog/>
  </div>
}
