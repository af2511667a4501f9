.piece { --halo: #fffaf0; transition: transform 0.45s cubic-bezier(0.4, 0, 0.2, 1) }

.figure { transform-origin: 50px 88px; translate: 0 -4px }
.rust .figure { transform: scaleX(-1) }
.shadow { fill: #1d1a10; opacity: 0.2 }

.tag { fill: var(--side); stroke: #fffaf0; stroke-width: 2 }
text { fill: #fff; font-size: 15px; font-weight: 700; text-anchor: middle }

@media (max-width: 46rem) {
  .tag, text { scale: 1.5; transform-origin: 17px 82px }
}

/* Each animal appears by breaking out of an egg. */
.shell { fill: #fffaf0; stroke: var(--ink); stroke-width: 2; opacity: 0; transform-origin: 50px 80px }
.piece .shell { animation: crack 0.6s }
.piece .figure { animation: hatch 0.7s backwards }

@keyframes hatch { 0%, 40% { scale: 0 } 80% { scale: 1.12 } }
@keyframes crack { 0% { opacity: 1 } 20% { rotate: -14deg } 45% { rotate: 14deg; scale: 1; opacity: 1 } 100% { scale: 1.5 } }
