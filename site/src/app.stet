import ./rules/worlds { World }
import ./views/board_view { BoardView }

view Page() {
  <div class="page light">
    <header><h1>"From Claws " <em>"to"</em> " Feathers"</h1></header>
    <main class="table">
      <div class="middle"><BoardView board={World.pangaea.opening().board}/></div>
    </main>
  </div>
}
