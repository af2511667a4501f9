.specimen { --portrait: 6.2rem; display: flex; align-items: center; gap: 1rem }

h2 { margin: 0 0 0.15rem; font-size: 1.35rem }
h2 small { font: 0.8rem var(--font-sans); color: var(--faint-ink) }
p { margin: 0.4rem 0 0; font-size: 0.85rem; line-height: 1.35 }

.trait { display: flex; align-items: center; gap: 3px; font-size: 0.8rem }
.trait span { width: 4.2rem; text-transform: capitalize }
.trait i { width: 1rem; height: 0.45rem; border-radius: 1rem; background: var(--rule) }
.trait .filled { background: var(--side) }

.doom { display: flex; gap: 0.4rem; align-items: center; font-size: 0.8rem; color: var(--alarm) }
.red-mark { width: 0.7rem; height: 0.7rem; margin: 0 0.15rem; border-radius: 50%; background: #e5372c }

/* On a phone, the children come straight after the board, so that both are in view. */
@media (max-width: 46rem) {
  .inspector { order: -1; display: grid; padding: 0 0.5rem 0.5rem }
  .specimen, .habits { order: 1; margin-top: 0.5rem }
}

@media (forced-colors: active) {
  .trait i { border: 1px solid }
  .trait .filled { background: CanvasText }
  .red-mark { forced-color-adjust: none }
}
