.briefing { grid-area: briefing; display: grid; gap: 0.6rem; padding: 0.2rem 0.2rem 1rem }
h2 { margin: 0; font-size: 1.5rem; line-height: 1.15 }
p { margin: 0 }

.posted { display: flex; align-items: center; gap: 0.7rem; line-height: 1.3 }

.sign {
  flex: none;
  display: grid;
  place-items: center;
  width: 3rem;
  height: 3rem;
  border: 3px solid var(--sign-open-rim);
  border-radius: 50%;
  background: var(--sign-open);
  color: var(--sign-text);
  font-size: 1.25rem;
}

.logbook {
  grid-area: logbook;
  display: flex;
  flex-direction: column;
  gap: 1rem;
  min-height: 0;
  padding: 1rem;
  border: 1px solid var(--edge);
  border-radius: 14px;
  background: var(--panel);
}

.figures { display: grid; grid-template-columns: none; grid-auto-flow: column; grid-auto-columns: 1fr; gap: 0; margin: 0; text-align: center }
.figures div + div { border-left: 1px solid var(--edge) }
dt { font-size: 0.8rem; font-weight: 400; color: var(--muted-foreground) }
dd { margin: 0; font: 700 1.7rem/1.2 var(--font-heading) }

.targets {
  display: grid;
  grid-template-columns: repeat(3, 1fr);
  margin: 0;
  padding: 0.6rem 0;
  border-block: 1px solid var(--edge);
  font-size: 0.85rem;
}

.targets li { display: grid; justify-items: center; gap: 2px; margin: 0 }
.missed { opacity: 0.45; text-decoration: line-through }

.heading { display: flex; align-items: center; justify-content: space-between; margin-block: -0.6rem -0.8rem }
.heading h3 { margin: 0 }
.switch { display: flex; align-items: center; gap: 0.5rem; min-height: 2.25rem; margin: 0; font-size: 0.85rem }

/* A long log scrolls, and doesn't stretch the board beside it. It scrolls by whole pixels, which
   without the padding could shave its last row. */
.words { flex: 1 1 0; min-height: 6rem; padding-bottom: 2px; overflow-y: auto }
.offer { margin: 0.3rem 0 0.8rem; font-weight: 700; color: var(--good) }
.orders { display: grid; gap: 0.5rem; margin: 0; padding-left: 1.1rem }
.orders li { margin: 0 }
h3 { margin: 0 0 0.5rem; font-size: 1rem }

.actions { display: flex; gap: 0.4rem }
.actions button { flex: 1; gap: 0.3rem; padding-inline: 0.3rem }

@media (max-width: 60rem) {
  .words { flex: none; min-height: 0 }
  .actions { order: -1 }
  .briefing { grid-template-columns: auto 1fr; align-items: center; gap: 1rem; padding-bottom: 0.6rem }
  h2 { max-width: 8rem; font-size: 1.1rem }
  .posted { justify-self: end; gap: 0.5rem; font-size: 0.8rem }
  .sign { width: 2.4rem; height: 2.4rem; font-size: 1rem }
}

/* A phone on its side. This repeats the query in app.css, and has to match it. */
@media (min-width: 35rem) and (max-width: 60rem) and (max-height: 30rem) {
  .briefing { gap: 0.75rem; padding-block: 0 }
  .posted { justify-self: start }
}
