/* The view sets its place and its columns, from the board's measures. */
.squares {
  position: absolute;
  display: grid;
  grid-template: repeat(var(--columns), minmax(0, 1fr)) / repeat(var(--columns), minmax(0, 1fr));
}

button { position: relative; min-width: 0; min-height: 0; border: 0; border-radius: 14%; background: none }
button:hover { background: #ffffff26 }
button:focus-visible { outline: 3px solid var(--ink); outline-offset: -1px }
button[aria-pressed="true"] { box-shadow: inset 0 0 0 3px #fff, 0 0 0 2px var(--ink) }

button::after { position: absolute; inset: 37%; border-radius: 50% }
.target::after { content: ""; background: var(--ink); border: 2px solid #fff; transition: scale 0.15s }
.target:hover::after { scale: 1.15 }
.in-reach::after { content: ""; inset: 40%; border: 2px solid var(--ink); background: #fff8 }

.occupied::after { inset: 2%; background: none; border: 3px dashed var(--ink) }
.occupied.target::after { border: 4px solid #ffd23f; box-shadow: 0 0 0 2px var(--ink) }

.nesting .target::after, .nesting .in-reach::after {
  inset: 27% 33%;
  border: 2px solid var(--ink);
  border-radius: 50% / 62% 62% 38% 38%;
  background: radial-gradient(circle at 38% 32%, #fff 20%, #f3dc9c);
}

.squares .risky:not(.occupied)::after { background: #e5372c }
.squares .risky.occupied::after { border-color: #e5372c }

.hinted { box-shadow: inset 0 0 0 4px #ffd23f, 0 0 0 2px var(--ink), 0 0 18px #ffd23f }
