.calendar { grid-area: calendar }

h2 { margin: 0; font-size: 1.15rem }
hgroup p { margin: 0.1rem 0 0.5rem; font-size: 0.8rem; line-height: 1.3; color: var(--faint-ink) }
ol { display: grid; gap: 0.4rem; margin: 0; padding: 0; list-style: none }
li { margin: 0 }

.age {
  display: grid;
  grid-template-columns: 4.1rem 1fr;
  gap: 0.25rem 0.6rem;
  align-items: center;
  width: 100%;
  height: 100%;
  padding: 0.4rem 0.5rem 0.5rem;
  border: 1px solid var(--rule);
  border-radius: 10px;
  background: color-mix(in srgb, var(--era) 13%, var(--sheet));
  text-align: left;
}

.age:hover:enabled { border-color: var(--era) }
.age:disabled { opacity: 0.5; filter: grayscale(0.7) }
.age[aria-current="step"] { background: #fff; box-shadow: 0 0 0 2px var(--era), 0 6px 14px -6px #2b241288 }
.age[aria-pressed="true"] { outline: 2px dashed var(--ink) }

.title { grid-column: 1 / -1; display: flex; justify-content: space-between; align-items: center }
strong { font: 700 1.05rem var(--font-heading); color: var(--era) }

.countdown { padding: 0.05rem 0.5rem; border-radius: 1rem; background: var(--era); color: #fff; font-size: 0.75rem; font-weight: 700 }
.urgent { background: var(--alarm) }

.terms { display: grid; font-size: 0.78rem; line-height: 1.4; font-weight: 400 }
.terms :global(svg) { display: inline; width: 0.85rem; height: 0.85rem; margin-right: 0.3rem; vertical-align: -0.12rem }
.leaf { color: #1c6b36 }
b { padding: 0 0.25rem; border-radius: 0.25rem; background: var(--ground); font-weight: inherit }

@media (max-width: 68rem) {
  /* A finished match keeps its ages, or the timeline would jump at the first step back. */
  hgroup, ol:has(:enabled) li:has(:disabled) { display: none }
  ol { grid-auto-flow: column; grid-auto-columns: 14.5rem; overflow-x: auto; padding: 3px }
  .age { grid-template-columns: 3.4rem 1fr; grid-template-rows: auto 1fr; row-gap: 0; padding-block: 0.25rem }
  .terms { line-height: 1.25 }
}

@media (forced-colors: active) {
  .countdown, b { forced-color-adjust: none }
  b { color: var(--ink) }
  .leaf { color: inherit }
}
