.stage {
  padding: 0.3rem calc(50% - 5.5rem) 0;
  border-radius: 8px;
  background:
    linear-gradient(transparent 90%, #c5cd84 0),
    radial-gradient(circle at 72% 62%, #fff6d8 2.6rem, transparent 2.65rem),
    linear-gradient(#f4b97f, #fde9b8);
}

.welcome h2 { margin: 0.6rem 0 0; font-size: 1.2rem }
.welcome p { margin: 0.35rem 0 0; font-size: 0.88rem; line-height: 1.4 }

.rules { width: 53rem; background: var(--sheet) }
.rules h2 { font-size: 1.6rem; outline: none }
.rules h3 { margin: 0.8rem 0 0; font-size: 1.15rem }
.rules p { margin: 0.2rem 0 0; color: var(--ink) }

.road { --portrait: 100%; display: flex; gap: 0.4rem; max-width: 39rem; margin: 0.4rem auto 0; padding: 0; list-style: none }
.road li { flex: 1; min-width: 0; margin: 0; font-size: 0.75rem; line-height: 1.2; text-align: center; color: var(--faint-ink) }

.signs { margin: 0.3rem 0 0; padding: 0; list-style: none }
.signs li { display: grid; grid-template-columns: 1.6rem 1fr }

@media (forced-colors: active) {
  .stage { forced-color-adjust: none }
}
