.board {
  position: relative;
  overflow: hidden;
  border-radius: 14px;
  background: radial-gradient(circle, #4aa3ae 25%, var(--sea) 85%);
  box-shadow: 0 10px 30px -12px #10343c99;
  user-select: none;
}

svg { display: block; width: 100% }
.animals { position: absolute; inset: 0; pointer-events: none }
text { fill: #e6f6f6; font-size: 13px; text-anchor: middle }
.line { stroke: #1d2a24; stroke-opacity: 0.13; stroke-width: 1.2 }
.wave { fill: none; stroke: #fff; stroke-opacity: 0.25; stroke-width: 2; stroke-linecap: round }
.ripple { fill: none; stroke: #0f6fb5; stroke-opacity: 0.42; stroke-width: 2.4 }

/* On a phone, the board is drawn at about half size. */
@media (max-width: 46rem) {
  text { font-size: 23px }
}

@media (forced-colors: active) {
  .board { forced-color-adjust: none }
}
