@import "stet/look";

@palette { color: #27346e; gray: warm }

:root {
  --font-heading: "Iowan Old Style", "Palatino Linotype", Palatino, Georgia, "Liberation Serif", serif;
  --paper: #f3ead6;
  --sheet: #fffaf0;
  --rule: #dccfb2;
  --ink: #2b2412;
  --faint-ink: #675c43;
  --sea: #256d80;
  --alarm: #b3261e;
}

html, body { background: var(--paper); color: var(--ink) }
h2, h3 { font-family: var(--font-heading) }

.panel { padding: 0.7rem 0.8rem; border: 1px solid var(--rule); border-radius: 12px; background: var(--sheet) }

.indigo { --side: #232f68; --side-far: #4a5a9e; --side-plume: #6ea3e6 }
.rust { --side: #932c14; --side-far: #bd5d3a; --side-plume: #f2a93b }

.era-0 { --era: #7d3f86 }
.era-1 { --era: #17708c }
.era-2 { --era: #44741f }
.era-3 { --era: #4a4650 }
.era-4 { --era: #a8500f }

.sea { --ground: var(--sea) }
.marsh { --ground: #86b38a }
.plains { --ground: #c5cd84 }
.hills { --ground: #dfb877 }
.peaks { --ground: #f0e4d0 }

@media (prefers-reduced-motion: reduce) {
  * { animation-duration: 0s !important; transition-duration: 0s !important }
}

/* With high contrast, words and controls take the player's colors. A picture or a sign whose own colors
   mean something keeps them, along with the ground that they were chosen for. Each view sees to its own. */
@media (forced-colors: active) {
  /* The look would let these keep their backgrounds, under words of another color. */
  button:is([aria-current="step"], [aria-pressed="true"]) { forced-color-adjust: inherit; color: inherit }

  /* Tints and shadows are gone, so what's present or picked has a ring. */
  [aria-current="step"], .egg[aria-pressed="true"], label:has(:checked) {
    position: relative;

    &::after { content: ""; position: absolute; inset: -1px; border: 4px solid Highlight; border-radius: inherit; pointer-events: none }
  }

  button:disabled:not(.bygone) { opacity: 0.7 }
}
