h2 { margin: 0 0 0.3rem; font-size: 1.05rem }
div { max-height: 6.6rem; overflow-y: auto; overflow-anchor: none }
.chronicle:nth-child(2) div { max-height: 24rem }
p { margin: 0 0 0.2rem; font-size: 0.8rem; line-height: 1.35; color: var(--side) }
.toll { padding: 0.25rem 0.45rem; border-radius: 0.4rem; background: var(--paper); color: var(--ink); font-weight: 600 }

small {
  display: block;
  margin-top: 0.35rem;
  padding-top: 0.35rem;
  border-top: 1px solid var(--rule);
  font-size: 0.72rem;
  line-height: 1.3;
  color: var(--faint-ink);
}
