import ./game
import ./selection
import ./views/inspector { Inspector }
import ./views/toolbar { Toolbar }
import ./views/calendar_view { CalendarView }
import ./views/prompt { Prompt }
import ./views/board_view { BoardView }

view Page() {
  <div class="page light" on.keydown.escape={selection.clear()}>
    <header><h1>"From Claws " <em>"to"</em> " Feathers"</h1><Toolbar/></header>
    <main class="table">
      <CalendarView/>
      <div class="middle"><Prompt/><BoardView board={game.now.board}/></div>
      <aside class="margin">
        if selection.animal is some(animal) { <Inspector animal={animal}/> }
      </aside>
    </main>
  </div>
}
