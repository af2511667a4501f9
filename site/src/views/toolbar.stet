import icons { Icon }
import ../game
import ../selection
import ./new_match { NewMatch }

pub view Toolbar() {
  var is_setting_up = false

  <button class="ghost" disabled={game.now.turn == 0} on.click={undo()}>
    <Icon name={icons.undo_2}/><span>"Undo"</span>
  </button>
  <button
    class={if game.now.is_over() { "primary" } else { "ghost" }}
    on.click={@is_setting_up = true}
  >
    <Icon name={icons.egg}/><span>"New match"</span>
  </button>
  if @is_setting_up { <NewMatch on.close={@is_setting_up = false}/> }
}

fn undo() {
  game.undo()
  selection.clear()
}
