// The buttons in the header, and the dialogs that they open.
import icons { Icon }
import ../state/game
import ../state/latest
import ../state/selection
import ../state/shown
import ./families { Families }
import ./guide { Rules }
import ./new_match { NewMatch }
import ./trial_bar

type Popup = setup | families | rules

var popup: Popup? = none

// The trees wait for the last extinction to play out, and for any other dialog to close.
task finale {
  run while latest.position.is_over() and latest.turn > shown.old_turns

  await sleep(3s)
  await until (@popup is none or @popup == :families) and not trial_bar.ask_to_keep.running
  @popup = :families
}

pub view Toolbar() {
  <Tool icon={icons.undo_2} label="Undo" disabled={not game.can_undo} on.click={undo()}/>
  <Tool icon={icons.network} label="Family trees" on.click={@popup = :families}/>
  <Tool icon={icons.book_open} label="How to play" on.click={@popup = :rules}/>
  <Tool icon={icons.egg} label="New match" on.click={set_up_match()}/>
  match @popup {
    some(:setup) => <NewMatch on.close={@popup = none}/>
    some(:families) => <Families
      on.close={@popup = none}
      on.look_back={look_back()}
      on.rematch={set_up_match()}
    />
    some(:rules) => <Rules on.close={@popup = none}/>
    none => {}
  }
}

view Tool(icon: icons.Drawing, label: Str, ...button) {
  <button class="ghost" aria-label={label} ...>
    <Icon name={icon}/><span class="wide-only">{label}</span>
  </button>
}

fn undo() {
  game.undo()
  selection.clear()
}

// The dialog has to warn of what's saved, which a tab that has fallen behind doesn't know yet.
fn set_up_match() {
  latest.catch_up()
  @popup = :setup
}

fn look_back() {
  @popup = none
  selection.go_to(0)
}
