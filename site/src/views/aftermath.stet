// What the latest turns leave on the board.
import ../art/coast { left_of, top_of }
import ../rules/history { Deed, Extinction, Report }
import ../rules/land { Square }
import ../words { toll }
import ./pieces { Piece }

// This and Ghosts go inside the board's <svg>.
pub view Tracks(report: Report) {
  if route(report.deed) is some((from, to)) {
    <g class="tracks {report.side.name}">
      <rect x={left_of(to) + 4} y={top_of(to) + 4} width="92" height="92" rx="16"/>
      <path d="M{left_of(from) + 50} {top_of(from) + 50}L{left_of(to) + 50} {top_of(to) + 50}"/>
    </g>
  }
}

pub view Ghosts(report: Report) {
  for death in report.deaths() key death.animal.id {
    <g class="departed" class.eaten={death.cause == :taken}>
      <Piece animal={death.animal} doom={death.cause} is_alive={false}/>
    </g>
  }
}

fn route(deed: Deed) -> (Square, Square)? {
  match deed {
    :waited => none
    :moved(animal, to) => (animal.square, to)
    :took(hunter, prey) => (hunter.square, prey.square)
    :hatched(parent, _, child) => (parent.square, child.square)
  }
}

// This goes by itself. A screen reader hears the same news from the field notes.
pub view TitleCard(extinction: Extinction) {
  var is_up = true

  task take_down {
    await sleep(4s)
    @is_up = false
  }

  if not @is_up { return }
  <div class="title-card" class.frost={extinction.age.has_frost} aria-hidden="true">
    <p><strong>"The {extinction.age.name} ends"</strong>{toll(extinction)}</p>
  </div>
}
