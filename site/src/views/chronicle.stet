// What has happened so far, with the latest turn first.
import ../game
import ../rules/board { Side }
import ../rules/extinction { Cause }
import ../rules/history { Extinction, Report }
import ../words { full_name, mutation_name, species }

pub view Chronicle() {
  <section class="panel chronicle">
    <h2>"Field notes"</h2>
    <div role="log" aria-label="Field notes" tabindex="0">
      for report in game.whole_story.reports.reversed() {
        if report.extinction is some(extinction) {
          <p class="toll">"The {extinction.age.name} ended. {toll(extinction)}"</p>
        }
        <p class={report.side.name}>{tell(report)}</p>
      }
    </div>
    if game.last_search is some(search) {
      side = game.record.side.other()
      moves = search.moves.with_noun("move", "moves")
      hatchings = search.hatchings.with_noun("hatching", "hatchings")
      futures = search.positions_judged.with_noun("future", "futures")
      <small>
        "{side.title} weighed {moves} and {hatchings}, and judged {futures} against the calendar."
      </small>
    }
  </section>
}

pub fn tell(report: Report) -> Text {
  match report.deed {
    :waited => "{report.side.title} waited."
    :moved(animal, to) => "{full_name(animal)} went from {animal.square.name()} to {to.name()}."
    :took(hunter, prey) =>
      "{full_name(hunter)} took a {species(prey.body)} on {prey.square.name()}."
    :hatched(_, mutation, child) => {
      change = mutation_name(mutation, child.body.plumage).lower_ascii()
      "{full_name(child)} hatched on {child.square.name()}: {change}."
    }
  }
}

pub fn toll(extinction: Extinction) -> Text {
  if extinction.deaths.is_empty() { return "Every animal survived." }
  Side.all.map(side => losses(extinction, side)).join(" ")
}

fn losses(extinction: Extinction, side: Side) -> Text {
  counts = Cause.all.filter_map(cause => {
    count = extinction.deaths.count(death => death.animal.side == side and death.cause == cause)
    if count == 0 { none } else { "{count} {cause.name}" }
  })

  if counts.is_empty() { "{side.title}: no losses." } else { "{side.title}: {counts.join(", ")}." }
}
