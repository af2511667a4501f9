.families { width: 78rem; max-width: calc(100vw - 1rem); max-height: calc(100dvh - 1.5rem); background: var(--sheet) }

header { display: flex; flex-wrap: wrap; align-items: center; gap: 0.5rem }
h2 { margin: 0 auto 0 0; font-size: clamp(1.3rem, 5vw, 1.8rem) }

.pair { display: grid; grid-template-columns: repeat(auto-fit, minmax(min(22rem, 100%), 1fr)); gap: 1.2rem }

.summary { display: grid; grid-template-columns: 6.5rem auto; justify-content: center; align-items: center; gap: 0.8rem; margin-bottom: 0.6rem }
h3 { margin: 0; font-size: 1.3rem; color: var(--side) }
.summary p { margin: 0; color: var(--faint-ink) }

.key { display: flex; flex-wrap: wrap; justify-content: center; gap: 0.3rem 1.2rem }
.key span { display: flex; align-items: center; gap: 0.3rem }
.key i { width: 1.2rem; height: 0.9rem; border: 1.5px solid #dba81f; border-radius: 50%; background: #ffe89a }
