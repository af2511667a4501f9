.portrait { display: block; overflow: visible; width: var(--portrait, 3rem); flex: none }

.halo { fill: none; stroke: var(--halo, none); stroke-width: 5; stroke-linejoin: round }
.far { fill: var(--side-far) }
.hide { fill: var(--side) }
.plume { fill: var(--side-plume); stroke: var(--side); stroke-width: 1.4; stroke-linejoin: round; paint-order: stroke }
.eye { fill: #fffaf0 }

@media (forced-colors: active) {
  .portrait { border-radius: 0.4rem; background: var(--sheet) }
}
