.route { display: grid; gap: 5px; margin: 0; padding: 0; list-style: none }
li { display: flex; align-items: center; gap: 0.5rem; margin: 0 }

.letters { white-space: nowrap }

.letters b {
  display: inline-block;
  margin-right: 2px;
  width: 1.35rem;
  border-radius: 4px;
  background: light-dark(#dcecf4, #243a4b);
  font: 700 0.9rem/1.6rem var(--font-heading);
  text-align: center;
}

.letters .up { background: light-dark(#ffd68f, #7a5010) }
.stop { flex: 1; font-size: 0.8rem; color: var(--muted-foreground); white-space: nowrap }
.drawn { font-weight: 700; font-variant-numeric: tabular-nums }

/* The logbook is too narrow for a button on the same line as all the rest. */
.two-line { container-type: inline-size; gap: 0 }

.two-line li {
  display: grid;
  grid-template: "letters drop drawn back" "stop drop waste back" 1.2rem / auto auto 1fr auto;
  gap: 2px 0;
  padding: 4px 0;
}

.two-line li + li { border-top: 1px solid color-mix(in srgb, var(--edge) 55%, transparent) }
.two-line .letters { grid-area: letters }
.two-line .letters b { width: 1.25rem }
.two-line .stop { grid-area: stop }
.two-line .drawn { grid-area: drawn; justify-self: end; white-space: nowrap }
.two-line .drawn::before { content: "draws "; font-size: 0.75rem; font-weight: 400; color: var(--muted-foreground) }

.waste {
  grid-area: waste;
  justify-self: end;
  padding: 0 0.35rem;
  border-radius: 1rem;
  background: color-mix(in srgb, currentColor 12%, transparent);
  color: var(--bad);
  font-size: 0.8rem;
  line-height: 1.2rem;
  white-space: nowrap;
}

.waste.thrifty { color: var(--good) }

/* Its ring is drawn inside, where the box that scrolls can't clip it. */
.back { grid-area: back; margin-left: 0.6rem; padding: 0 0.45rem; font-size: 0.8rem; outline-offset: -2px }

/* Drop is outlined where Go back is filled, and the row's figures keep them apart. */
.drop {
  grid-area: drop;
  margin-left: 0.4rem;
  padding: 0 0.5rem;
  border: 1px solid color-mix(in srgb, currentColor 45%, transparent);
  font-size: 0.8rem;
  outline-offset: -2px;
}

/* A narrow logbook tucks it in beside "gate shut", which leaves just enough room for a scroll bar. */
@container (max-width: 19.25rem) {
  .two-line li {
    grid-template: "letters letters letters drawn back" "stop drop waste waste back" 1.2rem / auto auto auto 1fr auto;
  }

  .drop { justify-self: start; min-height: 0; height: 1.3rem; margin: -1px 2px -1px 0.25rem; padding: 0 0.25rem }
}

@media (forced-colors: active) {
  .letters .up { forced-color-adjust: none; background: CanvasText; color: Canvas }
}
