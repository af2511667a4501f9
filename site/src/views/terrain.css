.layer { transition: opacity 1.6s ease-in-out }
.layer.sunk { opacity: 0.07 }
.sunk .motif { display: none }

.tide { fill: none }
.sinking .tide { fill: url(#tide) }

.top { fill: var(--ground) }
.cliff { fill: color-mix(in srgb, var(--ground), #2b2412 35%); transform: translateY(7px) }

.motif {
  fill: none;
  stroke: color-mix(in srgb, var(--ground), #2b2412 26%);
  stroke-width: 2;
  stroke-linecap: round;
  stroke-linejoin: round;
}

.minimap { display: block; width: 100%; border-radius: 8px; background: var(--sea) }
