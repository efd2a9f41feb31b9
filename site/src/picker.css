/* Its top is fixed, so that earlier days make it grow downward and don't move the other canals. */
.picker {
  --top: 1rem;
  width: 50rem;
  max-width: calc(100vw - 1.5rem);
  max-height: calc(100dvh - var(--top) - 1rem);
  margin-top: var(--top);
  background: var(--panel);
}

/* With the tour in four columns, it's about 37rem high without them. This centers that much. */
@media (min-width: 44rem) {
  .picker { --top: max(1rem, 50dvh - 18.5rem) }
}

/* This leaves a phone room for two canals in a row. */
@media (max-width: 26rem) {
  .picker { padding-inline: 0.75rem }
}

.heading { display: flex; align-items: center; gap: 0.8rem }
h2 { margin: 0 auto 0 0 }
.tally { margin: 0; color: var(--muted-foreground) }

.canals { display: grid; grid-template-columns: repeat(auto-fill, minmax(9.25rem, 1fr)); gap: 0.6rem }

h3 { margin: 0; font-size: 1rem }
.earlier .canals { padding-top: 0.6rem }
.earlier b { font-size: 0.9em }  /* Or a narrow card would break the date in two. */

.choice {
  display: grid;
  justify-content: stretch;
  gap: 0.2rem;
  padding: 0.6rem;
  border: 1px solid var(--edge);
  border-radius: 10px;
  background: var(--paper);
  text-align: left;
}

.choice:hover { border-color: var(--water) }
.choice[aria-current="true"] { border-color: var(--water); box-shadow: 0 0 0 1px var(--water) }
.choice > svg { width: 100%; height: auto; margin-bottom: 0.2rem; fill: var(--water) }
.choice b { font-family: var(--font-heading) }
.choice small { color: var(--muted-foreground) }
.score { display: flex; align-items: center; justify-content: space-between; font-size: 1.05rem }

.today .choice { width: 100%; grid-template-columns: min(11rem, 35%) 1fr; column-gap: 1rem; align-items: center }
.today .choice > svg { grid-row: span 3; margin: 0; fill: #eaa416 }

/* Stet's look would put the color of selected text on the open canal's own background. */
@media (forced-colors: active) {
  .choice[aria-current="true"] {
    forced-color-adjust: auto;
    padding: calc(0.6rem - 4px);
    border: 5px solid Highlight;
    color: ButtonText;
  }
}
