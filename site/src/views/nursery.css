h3 { margin: 0.7rem 0 0.4rem; font-size: 1rem }

.clutch { display: grid; grid-template-columns: repeat(3, minmax(0, 1fr)); gap: 0.35rem }

.egg {
  --portrait: 3.4rem;
  display: flex;
  flex-direction: column;
  align-items: center;
  gap: 0;
  padding: 0.3rem 0.1rem;
  border: 1px solid var(--rule);
  border-radius: 0.6rem;
  background: #fff;
  font-size: 0.8rem;
  line-height: 1.25;
  text-align: center;
}

.egg:hover:enabled { border-color: var(--side) }
.egg:disabled { opacity: 0.45 }
.egg.bygone { opacity: 1; border-style: dashed }
.egg[aria-pressed="true"] { background: #fff1bf; box-shadow: 0 0 0 2px var(--side) }

small { font-size: 0.67rem; color: var(--faint-ink) }
.fit { color: #1c6b36; font-weight: 700 }

.barred {
  display: grid;
  place-items: center;
  margin: 0;
  padding: 0.5rem;
  border: 1px dashed var(--rule);
  border-radius: 0.6rem;
  font-size: 0.72rem;
  line-height: 1.25;
  text-align: center;
  color: var(--faint-ink);
}

@media (max-width: 46rem) {
  .clutch { display: flex; gap: 0.25rem }
  .egg { --portrait: 2.8rem; flex: 1; min-width: 0; font-size: 0.72rem }
  .barred { display: none }
}
