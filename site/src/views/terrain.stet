import ../art/coast { contour }
import ../art/measures { grid_width, left_of, square_width, top_of }
import ../rules/land { Ground, Land, squares }

// The island as a stack of layers, for use inside an <svg>. Those up to the waterline are sunk, and
// those up to the next flood are covered in the board's ripples.
pub view Terrain(
  land: Frozen<Land>,
  waterline: Ground,
  next_flood: Ground = :sea,
  has_detail: Bool = true,
) {
  for level in Ground.all[1..] {
    <g
      class="layer {level.name}"
      class.sunk={not level.is_above(waterline)}
      class.sinking={level.is_above(waterline) and not level.is_above(next_flood)}
    >
      <Layer land={land} level={level} has_detail={has_detail}/>
    </g>
  }
}

// A small map has half a square of sea on every side.
pub view Minimap(land: Frozen<Land>, waterline: Ground) {
  (margin, width) = (square_width / 2, grid_width + square_width)

  <svg class="minimap" viewBox="-{margin} -{margin} {width} {width}" aria-hidden="true">
    <Terrain land={land} waterline={waterline} has_detail={false}/>
  </svg>
}

view Layer(land: Frozen<Land>, level: Ground, has_detail: Bool) {
  live outline = contour(land, level)

  <path class="cliff" d={@outline}/>
  <path class="top" d={@outline}/>
  if has_detail {
    <path class="tide" d={@outline}/>
    for square in squares.filter(it => land.ground(it) == level) key square.index() {
      <path
        class="motif"
        d={motif(level)}
        transform="translate({left_of(square)} {top_of(square)})"
      />
    }
  }
}

// A small drawing, so that the kinds of ground don't differ by color alone.
pub table motif(ground: Ground) -> Str {
  :sea    => "M30 48q5-6 10 0t10 0t10 0M42 60q5-6 10 0t10 0t10 0"
  :marsh  => "M38 62h26M45 68h12M50 62V42M44 62l-4-15M56 62l5-16"
  :plains => "M34 50l-3-7M38 50l2-8M60 64l-3-7M64 64l2-8"
  :hills  => "M28 60q14-24 28 0M52 52q10-12 20 8"
  :peaks  => "M28 64l16-28l16 28M54 52l7-10l13 22M39 46l5 4l5-4"
}
