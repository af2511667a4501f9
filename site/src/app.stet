import ./game
import ./selection
import ./views/prompt { Prompt }
import ./views/board_view { BoardView }

view Page() {
  <div class="page light" on.keydown.escape={selection.clear()}>
    <header><h1>"From Claws " <em>"to"</em> " Feathers"</h1></header>
    <main class="table">
      <div class="middle"><Prompt/><BoardView board={game.now.board}/></div>
    </main>
  </div>
}
