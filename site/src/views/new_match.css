.setup { width: 38rem; background: var(--sheet) }

fieldset { display: grid; grid-template-columns: repeat(3, minmax(0, 1fr)); gap: 0.5rem; align-items: stretch }
.opponents { grid-template-columns: repeat(auto-fit, minmax(7.5rem, 1fr)) }
.sides { grid-template-columns: 1fr 1fr }
.sides strong { color: var(--side) }

label {
  position: relative;
  display: flex;
  flex-direction: column;
  align-items: stretch;
  gap: 0.2rem;
  padding: 0.5rem;
  border: 1px solid var(--rule);
  border-radius: 0.7rem;
  background: #fff;
  line-height: 1.25;
}

label:has(:checked) { background: #fff1bf; box-shadow: 0 0 0 2px var(--primary) }
label:has(:focus-visible) { outline: 2px solid var(--ink); outline-offset: 3px }

/* The whole card is the radio button. */
input { position: absolute; inset: 0; width: 100%; height: 100%; margin: 0; opacity: 0; cursor: pointer }

footer { flex-wrap: nowrap; align-items: center }
footer p { margin: 0; font-size: 0.85rem; line-height: 1.25; color: var(--alarm) }
footer p ~ button { flex: none }
