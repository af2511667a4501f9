small { grid-area: note; margin-inline-start: 0.2rem; font-size: 0.8rem; line-height: 1.2; color: var(--ink) }
button { grid-area: repeat; border: 1px solid var(--rule); background: var(--sheet) }
button:hover:enabled { border-color: var(--side) }
