// What the latest turns leave on the board.
import ../art/measures { center_of, left_of, square_width, top_of }
import ../rules/history { Deed, Extinction, Report }
import ../rules/land { Square }
import ../words { toll }
import ./pieces { Piece }

// The tracks end on a patch that's a little smaller than its square.
const patch_inset = 4
const patch_width = square_width - 2 * patch_inset

// This and Ghosts go inside the board's <svg>.
pub view Tracks(report: Report) {
  if route(report.deed) is some((from, to)) {
    (start, end) = (center_of(from), center_of(to))
    <g class="tracks {report.side.name}">
      <rect
        x={left_of(to) + patch_inset}
        y={top_of(to) + patch_inset}
        width={patch_width}
        height={patch_width}
        rx="16"
      />
      <path d="M{start.0} {start.1}L{end.0} {end.1}"/>
    </g>
  }
}

pub view Ghosts(report: Report) {
  for death in report.deaths() key death.animal.id {
    <g class="departed" class.eaten={death.cause == :taken}>
      <Piece animal={death.animal} doom={death.cause} is_alive={false}/>
    </g>
  }
}

fn route(deed: Deed) -> (Square, Square)? {
  match deed {
    :waited => none
    :moved(animal, to) => (animal.square, to)
    :took(hunter, prey) => (hunter.square, prey.square)
    :hatched(parent, _, child) => (parent.square, child.square)
  }
}

// This goes by itself. A screen reader hears the same news from the field notes.
pub view TitleCard(extinction: Extinction) {
  var is_up = true

  task take_down {
    await sleep(4s)
    @is_up = false
  }

  if not @is_up { return }
  <div class="title-card" class.frost={extinction.age.has_frost} aria-hidden="true">
    <p><strong>"The {extinction.age.name} ends"</strong>{toll(extinction)}</p>
  </div>
}
