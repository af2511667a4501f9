import widgets/dialog
import ../opponent/search { Skill }
import ../rules/board { Side }
import ../rules/worlds { World }
import ../state/controls
import ../state/latest
import ../state/trial
import ./terrain { Minimap }

const opponents: List<Skill?> = [:gentle, :keen, :fierce, none]

pub view NewMatch(on.close) {
  var world = latest.record.world
  var opponent = latest.record.opponent
  var side = latest.record.side

  live warning = warning_of_loss()
  live warns = @warning is not none

  fn begin() {
    controls.begin_match(@world, @opponent, @side)
    on.close()
  }

  <dialog.Dialog aria-label="New match" class="setup" on.close={on.close()}>
    <form on.submit={if not @warns { begin() }}>
      <h2>"A new match"</h2>
      <fieldset>
        <legend>"World"</legend>
        for choice in World.all {
          <label>
            <input
              type="radio"
              name="world"
              aria-label={choice.title}
              checked={@world == choice}
              on.change={@world = choice}
            />
            <Minimap land={choice.opening().board.land} waterline={:sea}/>
            <strong>{choice.title}</strong>
            <small>{choice.blurb}</small>
          </label>
        }
      </fieldset>
      <fieldset class="opponents">
        <legend>"Opponent"</legend>
        for index, choice in opponents key index {
          (title, blurb) = introduce(choice)
          <label>
            <input
              type="radio"
              name="opponent"
              aria-label={title}
              checked={@opponent == choice}
              on.change={@opponent = choice}
            />
            <strong>{title}</strong>
            <small>{blurb}</small>
          </label>
        }
      </fieldset>
      if @opponent is not none {
        <fieldset class="sides">
          <legend>"Your side"</legend>
          for choice in Side.all {
            <label class={choice.name}>
              <input
                type="radio"
                name="side"
                aria-label={choice.title}
                checked={@side == choice}
                on.change={@side = choice}
              />
              <strong>{choice.title}</strong>
              <small>
                if choice == :indigo { "Goes first." } else { "Has the last turn." }
              </small>
            </label>
          }
        </fieldset>
      }
      <footer>
        if @warning is some(warning) { <p>{warning}</p> }
        <button type="button" on.click={on.close()}>"Cancel"</button>
        // Enter on a card presses a form's submit button, so under a warning there's none.
        <button
          class="primary"
          type={if @warns { "button" } else { "submit" }}
          on.click={if @warns { begin() }}
        >
          "Begin"
        </button>
      </footer>
    </form>
  </dialog.Dialog>
}

fn warning_of_loss() -> Text? {
  if trial.is_on { return "This drops the trial and its original." }
  if latest.record.is_in_progress() { "This replaces the match in progress." } else { none }
}

fn introduce(opponent: Skill?) -> (Str, Str) {
  match opponent {
    some(:gentle) => ("Gentle", "Looks one turn ahead, and has whims.")
    some(:keen) => ("Keen", "Expects your best reply.")
    some(:fierce) => ("Fierce", "Looks four turns ahead.")
    none => ("A friend", "Take turns on this screen.")
  }
}
