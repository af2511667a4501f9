.timeline { display: grid; gap: 0.2rem; padding: 0.4rem 0.6rem 0.3rem }
.controls { display: flex; flex-wrap: wrap; gap: 0.15rem }
.primary { margin-inline-start: auto }

@media (width > 46rem) {
  .timeline { grid-area: timeline }
}

/* On a phone, a picked animal's card comes straight after the board, unless it can't be played. */
@media (max-width: 46rem) {
  .past { order: -2 }
  .controls > button { min-width: 3rem; min-height: 2.4rem }
}
