.taken { color: #4a4030 }
.drowned { color: #0f6fb5 }
.frozen { color: #7150c9 }
.starved { color: #a85a00 }

circle { fill: currentColor; stroke: var(--sheet); stroke-width: 2 }
.glyph { color: #fff; font-size: 16px }
