.piece { --halo: #fffaf0; transition: transform 0.45s cubic-bezier(0.4, 0, 0.2, 1) }

.figure { transform-origin: 50px 88px; translate: 0 -4px }
.rust .figure { transform: scaleX(-1) }
.shadow { fill: #1d1a10; opacity: 0.2 }

.tag { fill: var(--side); stroke: #fffaf0; stroke-width: 2 }
text { fill: #fff; font-size: 15px; font-weight: 700; text-anchor: middle }
