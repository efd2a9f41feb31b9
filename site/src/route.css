.route { display: grid; gap: 5px; margin: 0; padding: 0; list-style: none }
li { display: flex; align-items: center; gap: 0.5rem; margin: 0 }

.letters { white-space: nowrap }

.letters b {
  display: inline-block;
  margin-right: 2px;
  width: 1.35rem;
  border-radius: 4px;
  background: light-dark(#dcecf4, #243a4b);
  font: 700 0.9rem/1.6rem var(--font-heading);
  text-align: center;
}

.letters .up { background: light-dark(#ffd68f, #7a5010) }
.stop { flex: 1; font-size: 0.8rem; color: var(--muted-foreground); white-space: nowrap }
.drawn { font-weight: 700; font-variant-numeric: tabular-nums }
