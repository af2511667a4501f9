.page {
  /* The board is as large as the window's height allows. It makes room for the timeline, unless
     that would take it below 37rem, where its labels are 10 pixels. */
  --board: max(28rem, min(37rem, 100dvh - 7.6rem), 100dvh - 14.8rem);
  max-width: calc(var(--board) + 41.7rem);
  margin: 0 auto;
  padding: 0 1.25rem 0.8rem;
  outline: none;
  background: none;
  color: inherit;
}

header { display: flex; flex-wrap: wrap; align-items: center; gap: 0.25rem; padding: 0.7rem 0 }
h1 { margin: 0 auto 0 0; font-size: 1.7rem; white-space: nowrap }
h1 em { color: #932c14; font-weight: 400 }

.table {
  display: grid;
  grid-template-columns: 16rem minmax(0, var(--board)) 21rem;
  grid-template-rows: auto 1fr;
  grid-template-areas: "calendar middle side" "calendar timeline side";
  gap: 0.5rem 1.1rem;
  justify-content: center;
  align-items: start;
}

.middle { grid-area: middle; container-type: inline-size; display: grid; gap: 0.5rem }
.margin { grid-area: side; display: grid; gap: 0.6rem }

/* On a tablet, the calendar runs along the top. */
@media (max-width: 68rem) {
  .table {
    grid-template-columns: minmax(0, max(24rem, 100dvh - 15rem)) 20rem;
    grid-template-rows: auto auto 1fr;
    grid-template-areas: "calendar calendar" "middle side" "timeline side";
    gap: 0.5rem 1rem;
  }
}

@media (max-width: 46rem) {
  .page { padding-inline: 0.6rem }
  header { gap: 0; padding: 0.4rem 0 }
  header > :global(button) { padding-inline: 0.5rem }
  h1 { font-size: min(1.5rem, 5.2vw) }
  .table { grid-template: "calendar" "middle" / minmax(0, 34rem) }
  .margin { display: contents }
}
