/* The columns match the picture's, so each tile is under its chamber. */
.entry {
  display: grid;
  grid-template-columns: 1fr 5fr 1fr;
  align-items: center;
  gap: 0;
  max-width: none;
}

.tiles {
  grid-column: 2;
  position: relative;
  display: grid;
  grid-template-columns: repeat(5, 1fr);
  justify-items: center;
}

.tiles input { position: absolute; inset: 0; width: 100%; height: 100%; opacity: 0; font-size: 16px }

.tile {
  position: relative;
  display: grid;
  place-items: center;
  width: min(4.75rem, 84%);
  height: 3.75rem;
  border: 2px solid var(--edge);
  border-radius: 10px;
  background: var(--paper);
}

.tile b { font: 700 2rem/1 var(--font-heading) }
.tiles:focus-within .next { border-color: var(--water); box-shadow: 0 0 0 3px #2f8fc440 }
.refused { animation: shake 300ms }

@keyframes shake { 25% { translate: -6px } 75% { translate: 6px } }

.go { justify-self: start; min-height: 2.75rem }

.remark { margin: 0; min-height: 1.5em; text-align: center; font-size: 1rem; text-wrap: balance }
.remark.good { color: var(--good) }
.remark.bad { color: var(--bad) }
