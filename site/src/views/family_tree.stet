import ../art/family { Stratum, Twig, breadth, lay_out }
import ../art/shapes { Point }
import ../art/silhouette { Form }
import ../rules/board { Side }
import ../rules/body { Mutation }
import ../state/shown
import ../words { life_and_fate, mutation_name }
import ./causes { CauseBadge }
import ./creature { Creature }
import ./tree_tips { WithTip }

// A tree is never drawn at less than a pixel to each of these units, so its labels can be read. The
// tallest has 16 rows, which have to fit in a window that's 850 high.
const row_height = 38
const column_width = 24.0
const top_margin = 14
const left_margin = 36.0
const right_margin = 14.0
const comfortable_width = 360.0

// `room` is the width in pixels that it can have without scrolling. `growth` is the number of rows
// that have hatched so far, and may have a fraction.
pub view FamilyTree(side: Side, strata: [Stratum], room: F64, growth: F64) {
  live twigs = lay_out(shown.history.lives, side)
  live height = (1 + strata.sum(stratum => stratum.rows)) * row_height + top_margin
  live width = width_for(room, @height)

  <svg
    class="tree {side.name}"
    viewBox="0 -{top_margin} {@width} {@height}"
    style.min-width="{@width}px"
    role="group"
    aria-label="{side.title}'s family tree"
  >
    for stratum in strata { <Band stratum={stratum} width={@width}/> }
    for twig in @twigs key twig.life.id {
      parent = parent_of(@twigs, twig) else continue
      <path
        class="branch"
        d={branch(center(parent, @width), center(twig, @width))}
        pathLength="1"
        stroke-dasharray="{grown(twig, growth)} 1"
      />
    }
    for twig in @twigs key twig.life.id {
      <Member
        twig={twig}
        parent={parent_of(@twigs, twig) else twig}
        width={@width}
        amount={grown(twig, growth)}
      />
    }
  </svg>
}

// A short tree is enlarged to fill its room, but only until it's square. Both sides get the same
// width, so that their ages line up.
fn width_for(room: F64, height: Int) -> F64 {
  columns = max(breadth(shown.history.lives, :indigo), breadth(shown.history.lives, :rust))
  least = left_margin + F64(columns) * column_width + right_margin
  max(least, min(room, max(comfortable_width, F64(height))))
}

view Band(stratum: Stratum, width: F64) {
  (top, height) = (stratum.first_row * row_height, stratum.rows * row_height)

  <g class="band era-{stratum.age_index}">
    <rect y={top} width={width} height={height - 2} rx="8"/>
    <text transform="translate(17 {top + height / 2}) rotate(-90)">
      {shown.position.calendar[stratum.age_index].name}
    </text>
  </g>
}

// A child begins in its parent's place and shape, and changes into its own as `amount` nears 1.
view Member(twig: Twig, parent: Twig, width: F64, amount: F64) {
  live body = twig.life.body
  live cause = shown.history.cause_of_death(twig.life.id)
  live label = life_and_fate(twig.life, @cause)
  live place = center(parent, width).toward(center(twig, width), amount)

  if amount == 0.0 { return }
  <WithTip
    life={twig.life}
    words={@label}
    class="member"
    class.dead={@cause is not none}
    transform="translate({@place.text()})"
  >
    <ellipse rx="21" ry="17"/>
    <g class="figure" transform="translate(-20 -20.5) scale(0.4)">
      <Creature form={Form(parent.life.body).toward(Form(@body), amount)}/>
    </g>
    // A child has its row to itself, so its label goes beside it, toward the middle.
    if twig.life.parent is none {
      <text y="-21" text-anchor="middle">{change(parent, twig)}</text>
    } else if twig.across <= 0.5 {
      <text x="25" y="4">{change(parent, twig)}</text>
    } else {
      <text x="-25" y="4" text-anchor="end">{change(parent, twig)}</text>
    }
    if @cause is some(cause) {
      <g transform="scale(0.5)"><CauseBadge cause={cause} x={29} y={19}/></g>
    }
  </WithTip>
}

fn parent_of(twigs: [Twig], child: Twig) -> Twig? {
  twigs.first_where(twig => twig.life.id == child.life.parent)
}

fn center(twig: Twig, width: F64) -> Point {
  Point(
    left_margin + twig.across * (width - left_margin - right_margin),
    F64(twig.row * row_height + 18),
  )
}

fn grown(twig: Twig, growth: F64) -> F64 { (growth - F64(twig.row - 1)).clamp(0.0, 1.0) }

// A branch turns within one row and then drops straight down, so that it doesn't cross another.
fn branch(from: Point, to: Point) -> Text {
  "M{from.text()}Q{Point(to.x, from.y + 16.0).text()} {Point(to.x, from.y + F64(row_height)).text()}L{to.text()}"
}

fn change(parent: Twig, child: Twig) -> Str {
  body = child.life.body
  mutation =
    Mutation.all.first_where(it => parent.life.body.child(it) == body) else return "Founder"
  mutation_name(mutation, body.plumage)
}
