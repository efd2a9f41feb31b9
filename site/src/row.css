.letters { white-space: nowrap }

/* The list sets --letter-width. */
.letters b {
  display: inline-block;
  margin-right: 2px;
  width: var(--letter-width);
  border-radius: 4px;
  background: light-dark(#dcecf4, #243a4b);
  font: 700 0.9rem/1.6rem var(--font-heading);
  text-align: center;
}

.letters .up { background: light-dark(#ffd68f, #7a5010) }
.stop { font-size: 0.8rem; color: var(--muted-foreground); white-space: nowrap }
.drawn { font-weight: 700; font-variant-numeric: tabular-nums }

@media (forced-colors: active) {
  .letters .up { forced-color-adjust: none; background: CanvasText; color: Canvas }
}
