// The buttons in the header, and the dialogs that they open.
import icons { Icon }
import ../state/controls
import ../state/popup
import ./families { Families }
import ./guide { Rules }
import ./new_match { NewMatch }

pub view Toolbar() {
  <Tool
    icon={icons.undo_2}
    label="Undo"
    disabled={not controls.can_undo}
    on.click={controls.undo()}
  />
  <Tool icon={icons.network} label="Family trees" on.click={popup.open(:families)}/>
  <Tool icon={icons.book_open} label="How to play" on.click={popup.open(:rules)}/>
  <Tool icon={icons.egg} label="New match" on.click={popup.open(:new_match)}/>
  match popup.current {
    some(:new_match) => <NewMatch on.close={popup.close()}/>
    some(:families) => <Families
      on.close={popup.close()}
      on.look_back={look_back()}
      on.rematch={popup.open(:new_match)}
    />
    some(:rules) => <Rules on.close={popup.close()}/>
    none => {}
  }
}

view Tool(icon: icons.Drawing, label: Str, ...button) {
  <button class="ghost" aria-label={label} ...>
    <Icon name={icon}/><span class="wide-only">{label}</span>
  </button>
}

fn look_back() {
  popup.close()
  controls.go_to(0)
}
