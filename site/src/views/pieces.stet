import ../art/measures { left_of, top_of }
import ../art/silhouette { Form }
import ../rules/board { Animal }
import ../rules/extinction { Cause }
import ./causes { CauseBadge }
import ./creature { Creature }

// An animal on the board, with its size, and a sign if it's in danger from the calendar.
pub view Piece(animal: Animal, doom: Cause?, is_alive: Bool = true) {
  <g
    class={animal.side.name}
    class.piece={is_alive}
    data-square={animal.square.name()}
    style.transform="translate({left_of(animal.square)}px, {top_of(animal.square)}px)"
  >
    <ellipse class="shadow" cx="50" cy="86" rx={16 + 4 * animal.body.size} ry="5"/>
    <g class="figure"><Creature form={Form(animal.body)}/></g>
    <path class="shell" d="M50 34c12 0 19 20 19 31a19 19 0 0 1-38 0c0-11 7-31 19-31z"/>
    <circle class="tag" cx="17" cy="82" r="11"/>
    <text x="17" y="87.5">"{animal.body.size}"</text>
    if doom is some(cause) { <CauseBadge cause={cause} x={83} y={81}/> }
  </g>
}
