.families {
  width: 78rem;
  max-width: calc(100vw - 1rem);
  max-height: calc(100dvh - 1.5rem);
  padding: 1rem min(1.5rem, 2vw);
  gap: 0.6rem;
  background: var(--sheet);
}

header { margin: 0; display: flex; flex-wrap: wrap; align-items: center; gap: 0.5rem }
h2 { margin: 0 auto 0 0; font-size: clamp(1.3rem, 5vw, 1.8rem) }

.pair { display: grid; grid-template-columns: repeat(auto-fit, minmax(min(22rem, 100%), 1fr)); gap: 1.2rem }
section { overflow-x: auto }

.summary { display: grid; grid-template-columns: 5rem auto; justify-content: center; align-items: center; gap: 0.8rem; margin-bottom: 0.3rem }
h3 { margin: 0; font-size: 1.3rem; color: var(--side) }
.summary p { margin: 0; color: var(--faint-ink) }

.key { margin: 0; display: flex; flex-wrap: wrap; justify-content: center; gap: 0.3rem 1.2rem }
.key span { display: flex; align-items: center; gap: 0.3rem }
.key i { width: 1.2rem; height: 0.9rem; border: 1.5px solid #dba81f; border-radius: 50%; background: #ffe89a }

@media (forced-colors: active) {
  .summary :global(svg) { border-radius: 0.4rem; background: var(--sheet) }
  .key i { forced-color-adjust: none }
}
