h2 { margin: 0 0 0.3rem; font-size: 1.05rem }
div { max-height: 6.6rem; overflow-y: auto; overflow-anchor: none }
.chronicle:nth-child(2) div { max-height: 24rem }
p { position: relative; margin: 0 0 1px; border-radius: 0.4rem; font-size: 0.8rem; line-height: 1.35; color: var(--side, var(--ink)) }
p::before { content: attr(data-turn); position: absolute; top: 0.22rem; width: 1.4rem; color: var(--faint-ink); font-weight: 400; text-align: right; pointer-events: none }
p:hover { background: var(--paper) }
p:has([aria-current="step"]) { background: #fff1bf; box-shadow: inset 3px 0 var(--ink) }
button { display: block; width: 100%; padding: 0.22rem 0.3rem 0.22rem 1.85rem; background: none; color: inherit; font: inherit; text-align: left; white-space: normal; outline-offset: -2px }
.toll { background: var(--paper); color: var(--ink); font-weight: 600 }

small {
  display: block;
  margin-top: 0.35rem;
  padding-top: 0.35rem;
  border-top: 1px solid var(--rule);
  font-size: 0.72rem;
  line-height: 1.3;
  color: var(--faint-ink);
}

/* The focus has to show inside the shown turn's ring. */
@media (forced-colors: active) {
  button[aria-current="step"] { outline-offset: -6px }
}
