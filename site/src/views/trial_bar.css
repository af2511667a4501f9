.trial { display: flex; align-items: center; gap: 0.4rem; margin-inline-end: 0.6rem }
strong { padding: 0.15rem 0.7rem; border: 2px dashed var(--ink); border-radius: 1rem; background: #ffd23f; color: var(--ink); font: 700 1rem var(--font-heading) }
button { border: 1px solid var(--rule); background: var(--sheet) }
button:hover { border-color: var(--ink) }

/* In a narrow header, it has a row to itself. */
@media (max-width: 72rem) {
  .trial { order: 1; width: 100%; margin: 0.2rem 0 0 }
  strong { margin-inline-end: auto }
}
