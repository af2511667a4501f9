.herds { display: grid; grid-template-columns: 1fr 1fr; gap: 1rem }
.herd { display: grid; grid-template-columns: 1fr auto; align-items: center; color: var(--side) }

h2 { grid-column: 1 / -1; margin: 0; font-size: 1.05rem }
small { font: 0.75rem var(--font-sans); color: var(--faint-ink) }
p { margin: 0; font-size: 0.8rem }
b { font: 700 1.9rem/1.1 var(--font-heading); font-variant-numeric: lining-nums }

.eggs { display: flex; gap: 3px }
i { width: 0.85rem; height: 1.1rem; border: 1.5px solid; border-radius: 50% / 62% 62% 38% 38%; background: #f7e3ab }
.spent { border: 1.5px dotted var(--rule); background: none }

.food { grid-column: 1 / -1; color: var(--faint-ink) }
.short { color: var(--alarm); font-weight: 700 }
.gauge { display: block; height: 5px; margin: 0.15rem 0; overflow: hidden; border-radius: 3px; background: var(--rule) }
.gauge span { display: block; height: 100%; background: #4d8a3c; transition: width 0.4s }
.short .gauge span { background: var(--alarm) }

@media (forced-colors: active) {
  h2::before { content: ""; forced-color-adjust: none; display: inline-block; width: 0.7rem; height: 0.7rem; margin-right: 0.35rem; border: 1px solid CanvasText; border-radius: 50%; background: var(--side) }
  i:not(.spent) { background: CanvasText }
  .gauge { forced-color-adjust: none; outline: 1px solid CanvasText }
}
