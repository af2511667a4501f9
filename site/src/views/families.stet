// The dialog with both family trees, which is also how a match ends.
import page
import ../art/family { longest_line, strata }
import ../rules/board { Side }
import ../rules/calendar { turns_per_age }
import ../rules/extinction { Cause }
import ../state/shown
import ../state/trial
import ../words { verdict }
import ./causes { CauseIcon }
import ./family_tree { FamilyTree }
import ./morph { Morph, prefers_stillness }
import ./tree_tips { DialogWithTips }
import ./trial_bar { TrialMark }

const milliseconds_per_row = 380.0

pub view Families(on.close, on.look_back, on.rematch) {
  var growth = 0.0
  var room = 0.0

  live lives = shown.history.lives
  live layers = strata(@lives, max(1, shown.turn.ceil_div(turns_per_age)))
  live rows = F64(@layers.sum(layer => layer.rows))

  task measure {
    await page.watch_rect(".families section", box => @room = (box?.width else 0.0).floor())
  }

  task grow {
    restart on @rows

    if prefers_stillness() { @growth = @rows }
    start = await Window.next_frame()
    while @growth < @rows {
      now = await Window.next_frame()
      @growth = (now - start) / milliseconds_per_row
    }
  }

  <DialogWithTips aria-label="Family trees" class="families" on.close={on.close()}>
    <header>
      if trial.is_on { <TrialMark/> }
      <h2>
        if shown.position.is_over() { {verdict(shown.position)} } else { "The families so far" }
      </h2>
      <button autofocus on.click={on.close()}>"Back to the board"</button>
      if shown.position.is_over() {
        <button on.click={on.look_back()}>"Look back"</button>
        <button class="primary" on.click={on.rematch()}>"Play again"</button>
      }
    </header>
    <div class="pair">
      for side in Side.all {
        <section class={side.name}>
          <Summary side={side}/>
          <FamilyTree side={side} strata={@layers} room={@room} growth={@growth}/>
        </section>
      }
    </div>
    <p class="key">
      <span><i></i>"alive"</span>
      for cause in Cause.all { <span><CauseIcon cause={cause}/>{cause.name}</span> }
    </p>
  </DialogWithTips>
}

view Summary(side: Side) {
  live line = longest_line(shown.history.lives, side)
  live born = shown.history.lives.count(life => life.side == side)
  live alive = shown.position.board.head_count(side)

  <div class="summary">
    <Morph line={@line}/>
    <div>
      <h3>"The {side.title} family"</h3>
      <p>
        "{@alive} alive of {@born} born, in {@line.size.with_noun("generation", "generations")}"
      </p>
    </div>
  </div>
}
