.tree { display: block; width: 100% }

.band rect { fill: var(--era); opacity: 0.11 }
.band text { fill: var(--era); font: 700 11.5px var(--font-heading); text-anchor: middle }

.branch { fill: none; stroke: var(--side-far); stroke-width: 2 }

.member { pointer-events: bounding-box }
ellipse { fill: #ffe89a; stroke: #dba81f; stroke-width: 1.5 }
.dead ellipse { fill: var(--sheet); stroke: none }
.dead .figure { opacity: 0.68 }

.member text {
  fill: var(--ink);
  stroke: var(--sheet);
  stroke-width: 3;
  stroke-linejoin: round;
  paint-order: stroke;
  font-size: 11px;
}

@media (forced-colors: active) {
  .tree { forced-color-adjust: none; border-radius: 8px; background: var(--sheet) }
}
