.prompt { display: flex; align-items: center; gap: 0.4rem; min-height: 2.5rem }
.prompt::before { content: ""; flex: none; width: 0.8rem; height: 0.8rem; border-radius: 50%; background: var(--side) }
.thinking::before { animation: think 0.5s infinite alternate }
p { flex: 1; margin: 0 0 0 0.2rem; font-weight: 600; line-height: 1.2; color: var(--side) }
small { display: block; font-size: 0.75rem; font-weight: 400; color: var(--ink) }
button { border: 1px solid var(--rule); background: var(--sheet) }
button:hover:enabled { border-color: var(--side) }

/* The original's note has its room even when it's gone, so that no button moves between presses. */
.in-trial { display: grid; grid-template: "dot status repeat hint wait" 1fr "dot note repeat hint wait" auto / auto 1fr auto auto auto; row-gap: 0 }
.in-trial::before { grid-area: dot }
.in-trial p { grid-area: status }
.in-trial button { grid-area: hint }
.in-trial button:last-child { grid-area: wait }

@container (width < 36rem) {
  .in-trial { grid-template: "note note repeat repeat" minmax(2rem, auto) "dot status hint wait" minmax(2.5rem, auto) / auto 1fr auto auto }
}

@keyframes think { to { scale: 0.5 } }

@media (forced-colors: active) {
  .prompt::before { forced-color-adjust: none; border: 1px solid CanvasText }
}
