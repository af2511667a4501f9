.prompt { display: flex; align-items: center; gap: 0.4rem; min-height: 2.5rem }
.prompt::before { content: ""; flex: none; width: 0.8rem; height: 0.8rem; border-radius: 50%; background: var(--side) }
.thinking::before { animation: think 0.5s infinite alternate }
p { flex: 1; margin: 0 0 0 0.2rem; font-weight: 600; line-height: 1.2; color: var(--side) }
small { display: block; font-size: 0.75rem; font-weight: 400; color: var(--ink) }
button { border: 1px solid var(--rule); background: var(--sheet) }
button:hover:enabled { border-color: var(--side) }

@keyframes think { to { scale: 0.5 } }
