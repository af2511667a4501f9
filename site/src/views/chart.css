.chart { display: grid; grid-template-columns: 1rem 1fr; gap: 0.35rem; height: 4.4rem; padding-right: 0.25rem; font-size: 0.7rem; line-height: 1 }
.scale { display: grid; align-content: space-between; margin: 0.85rem 0 0; text-align: right; color: var(--faint-ink) }

.plot { --thumb: 12px; position: relative; display: grid; grid-auto-flow: column; grid-auto-columns: minmax(0, 1fr); cursor: pointer; user-select: none }
.plot > :not(input) { pointer-events: none }
.stretch { padding-top: 0.2rem; border-left: 1px solid var(--sheet); background: color-mix(in srgb, var(--era) 13%, var(--sheet)); color: var(--era); font-family: var(--font-heading); font-weight: 700; text-align: center }

/* Rust's line is dashed, so that Indigo's shows through where the herds are level. */
svg { position: absolute; top: 1.2rem; width: 100%; height: calc(100% - 1.55rem); overflow: visible; z-index: 1 }
polyline, .dot { fill: none; stroke: var(--side); stroke-width: 2.5; stroke-linejoin: round; vector-effect: non-scaling-stroke }
polyline.rust { stroke: var(--side-far); stroke-dasharray: 4 3 }
.dot { stroke-width: 10; stroke-linecap: round }
.dot.rust { stroke: var(--side-far); stroke-width: 7 }

.shown { position: absolute; top: 0.95rem; bottom: 0; width: 2px; translate: -1px; background: var(--ink) }

/* The slider is clear. It overhangs by half a thumb, so that its turns line up with the chart's. */
input { position: absolute; left: calc(var(--thumb) / -2); max-width: none; height: 100%; margin: 0; padding: 0; appearance: none; background: none; border-radius: 4px; cursor: pointer }
input::-webkit-slider-runnable-track { background: none }
input::-webkit-slider-thumb { appearance: none; width: var(--thumb); border: 0; background: none; box-shadow: none }
input::-moz-range-thumb { width: var(--thumb); border: 0; background: none }

@media (forced-colors: active) {
  .chart { forced-color-adjust: none; border-radius: 2px; background: var(--sheet); box-shadow: 0 0 0 2px var(--sheet) }
  input:focus-visible { outline-color: var(--ink); outline-offset: -2px }
}
