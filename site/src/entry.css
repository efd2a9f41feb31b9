/* The columns match the picture's, so each tile is under its chamber. */
.entry {
  display: grid;
  grid-template-columns: 1fr 5fr 1fr;
  align-items: center;
  gap: 0;
  max-width: none;
}

.tiles {
  grid-column: 2;
  position: relative;
  display: grid;
  grid-template-columns: repeat(5, 1fr);
  justify-items: center;
}

.tiles input { position: absolute; inset: 0; width: 100%; height: 100%; opacity: 0; font-size: 16px }

.tile {
  position: relative;
  display: grid;
  place-content: center;
  justify-items: center;
  gap: 2px;
  width: min(4.75rem, 84%);
  height: 3.75rem;
  border: 2px solid var(--edge);
  border-radius: 10px;
  background: var(--paper);
}

.tile b { font: 700 1.9rem/1 var(--font-heading) }
.tile small { font-size: 0.8rem; line-height: 1; font-weight: 700; color: var(--thirsty) }
.tile small.free { font-weight: 400; color: var(--muted-foreground) }
.tiles:focus-within .next { border-color: var(--water); box-shadow: 0 0 0 3px #2f8fc440 }
.refused { animation: shake 300ms }

@keyframes shake { 25% { translate: -6px } 75% { translate: 6px } }

.gap {
  position: absolute;
  top: 50%;
  translate: -50% -50%;
  display: grid;
  place-items: center;
  width: 1.75rem;
  height: 1.75rem;
  border: 3px solid var(--sign-shut-rim);
  border-radius: 50%;
  background: var(--sign-shut);
  color: var(--sign-text);
  font-size: 0.8rem;
  font-weight: 700;
  line-height: 1;
}

.gap.open { border: 2px solid var(--sign-open-rim); background: var(--sign-open) }
.gap.passed { opacity: 0.3; filter: grayscale(1) }

.cost { margin: 0; text-align: center; font-size: 0.8rem; color: var(--muted-foreground) }
.cost b { display: block; font-size: 1.6rem; line-height: 1.1; color: var(--foreground) }
.cost.over b { color: var(--bad) }

.go { place-self: center stretch; margin: 0 0.7rem 0 1.5rem; min-height: 2.75rem; padding: 0 }

.short { display: none }

.remark { margin: 0 0.6rem; min-height: 1.5em; text-align: center; font-size: 1rem; text-wrap: balance }
.remark.good { color: var(--good) }
.remark.bad { color: var(--bad) }

/* There's no room between the tiles, so the differences move up above them. */
@container (max-width: 50rem) {
  .entry { margin-top: 0.6rem }
  .tile { height: 3.3rem }
  .tile b { font-size: 1.5rem }
  .gap { top: -0.45rem; width: 1.5rem; height: 1.5rem; border-width: 2px; font-size: 0.72rem }
  .cost b { font-size: 1.3rem }
  .go { margin: 0 0.35rem 0 0.2rem }
  .long { display: none }
  .short { display: inline }
}

/* Two lines are kept for the remark, so that the keys don't move under a finger. */
@container (max-width: 40rem) {
  .remark { display: grid; align-content: center; min-height: 2.6em; font-size: 0.9rem; line-height: 1.3 }
}

/* A phone on its side. This repeats the query in app.css, and has to match it. */
@media (min-width: 35rem) and (max-width: 60rem) and (max-height: 30rem) {
  .entry { grid-area: entry; container-type: inline-size; margin: 1.25rem 0 0.3rem }
  .remark { grid-area: remark; display: grid; align-content: center; min-height: 3.9em; margin: 0.2rem 0.4rem; font-size: 0.85rem; line-height: 1.3 }

  /* Coming back to the word from the logbook brings the picture into sight too. */
  .tiles input { scroll-margin-top: 100dvh }
}

/* In high contrast, what's green is filled in, and what's red is boxed. */
@media (forced-colors: active) {
  .gap.open { forced-color-adjust: none; border-color: CanvasText; background: CanvasText; color: Canvas }
  .cost.over b, .remark.bad { outline: 2px solid }
  .tiles:focus-within .next { outline: 3px solid Highlight }
}
