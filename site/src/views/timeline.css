.timeline { display: grid; gap: 0.2rem; padding: 0.4rem 0.6rem 0.3rem }
.controls { display: flex; flex-wrap: wrap; gap: 0.15rem }

@media (width > 46rem) {
  .timeline { grid-area: timeline }
}
