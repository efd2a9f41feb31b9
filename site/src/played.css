.route { --letter-width: 1.25rem; display: grid; container-type: inline-size; margin: 0; padding: 0; list-style: none }

/* A row has two lines, since the logbook is too narrow for a button on the same line as the rest. */
li {
  display: grid;
  grid-template: "letters drop drawn back" "stop drop waste back" 1.2rem / auto auto 1fr auto;
  align-items: center;
  gap: 2px 0;
  margin: 0;
  padding: 4px 0;
}

li + li { border-top: 1px solid color-mix(in srgb, var(--edge) 55%, transparent) }
li :global(.letters) { grid-area: letters }
li :global(.stop) { grid-area: stop }
li :global(.drawn) { grid-area: drawn; justify-self: end; white-space: nowrap }
li :global(.drawn)::before { content: "draws "; font-size: 0.75rem; font-weight: 400; color: var(--muted-foreground) }

.waste {
  grid-area: waste;
  justify-self: end;
  padding: 0 0.35rem;
  border-radius: 1rem;
  background: color-mix(in srgb, currentColor 12%, transparent);
  color: var(--bad);
  font-size: 0.8rem;
  line-height: 1.2rem;
  white-space: nowrap;
}

.waste.thrifty { color: var(--good) }

/* Its ring is drawn inside, where the box that scrolls can't clip it. */
.back { grid-area: back; margin-left: 0.6rem; padding: 0 0.45rem; font-size: 0.8rem; outline-offset: -2px }

/* Drop is outlined where Go back is filled, and the row's figures keep them apart. */
.drop {
  grid-area: drop;
  margin-left: 0.4rem;
  padding: 0 0.5rem;
  border: 1px solid color-mix(in srgb, currentColor 45%, transparent);
  font-size: 0.8rem;
  outline-offset: -2px;
}

/* A narrow logbook tucks it in beside "gate shut", which leaves just enough room for a scroll bar. */
@container (max-width: 19.25rem) {
  li {
    grid-template: "letters letters letters drawn back" "stop drop waste waste back" 1.2rem / auto auto auto 1fr auto;
  }

  .drop { justify-self: start; min-height: 0; height: 1.3rem; margin: -1px 2px -1px 0.25rem; padding: 0 0.25rem }
}
