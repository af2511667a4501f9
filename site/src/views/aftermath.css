rect { fill: #fff; fill-opacity: 0.35; stroke: var(--side); stroke-opacity: 0.5; stroke-width: 2 }
path { stroke: var(--side); stroke-width: 7; stroke-linecap: round; stroke-dasharray: 0 15; opacity: 0.6 }

.departed { opacity: 0.3; animation: depart 2.6s ease-in }
.eaten { opacity: 0; animation-duration: 0.6s }

.title-card {
  position: absolute;
  inset: 0;
  display: grid;
  place-items: start center;
  padding: 3%;
  box-shadow: inset 0 0 6rem 1rem #0b3542;
  pointer-events: none;
}

@media (prefers-reduced-motion: no-preference) {
  .title-card { animation: announce 4s forwards }
}

.frost { background: #eaf3ff55; box-shadow: inset 0 0 7rem 2.5rem #fff }

p { margin: 0; padding: 0.5rem 1.4rem 0.7rem; border-radius: 12px; background: #1b160ae6; color: var(--sheet); text-align: center }
strong { display: block; font: 700 1.6rem var(--font-heading) }

@keyframes depart { from { opacity: 1 } }
@keyframes announce { from, to { opacity: 0 } 10%, 75% { opacity: 1 } }
