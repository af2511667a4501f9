// The words that give an animal's traits and fate in the family trees, one animal at a time. The
// tooltips widget shows them for the mouse and Tab. It doesn't answer a finger, so a tap's are
// shown here. They stay until the next touch or click, until the mouse or Tab comes to an animal,
// or until the trees close.
import widgets/dialog { Dialog }
import widgets/floating
import widgets/tooltips
import ../rules/history { Life }
import ../state/shown
import ../words { life_and_fate }

var tapped_id: Size? = none

pub view DialogWithTips(on.close, children: view(), ...Dialog) {
  live tapped = shown.history.lives.first_where(life => life.id == @tapped_id)

  task forget_tap_from_last_time { @tapped_id = none }

  <Dialog on.close={on.close()} on.pointerdown={@tapped_id = none} ...>
    children()
    // A mouse may be resting on one animal while a finger taps another.
    <tooltips.Tooltips popup_class={if @tapped is not none { "displaced-tip" } else { none }}/>
    if @tapped is some(life) { <TappedTip life={life}/> }
  </Dialog>
}

// An animal in a tree, for use inside an <svg> in that dialog.
pub view WithTip(life: Life, words: Str, children: view(), ...g) {
  <g
    id={element_id(life)}
    role="img"
    tabindex="0"
    aria-label={words}
    data-tip={words}
    // A swipe is canceled, and so never ends in a pointerup.
    on.pointerup={if event.touch or event.pen { @tapped_id = life.id }}
    on.pointerenter={if not (event.touch or event.pen) { @tapped_id = none }}
    on.keyup={if event.key == "Tab" { @tapped_id = none }}
    ...
  >
    children()
  </g>
}

view TappedTip(life: Life) {
  <floating.Panel
    id="tapped-tip"
    anchor={:element("#{element_id(life)}")}
    placement={floating.Placement { align: :center }}
  >
    <div role="tooltip">{life_and_fate(life, shown.history.cause_of_death(life.id))}</div>
  </floating.Panel>
}

fn element_id(life: Life) -> HtmlName { "member-{life.id}" }
