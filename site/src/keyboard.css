.keyboard { display: grid; grid-template-columns: repeat(28, 1fr); gap: 3px; padding: 0 0.7rem }

.key {
  display: grid;
  grid-template-rows: 1.3rem 0.8rem;
  gap: 0;
  place-content: center;
  justify-items: center;
  min-width: 0;
  height: 2.9rem;
  padding: 0;
  border: 1px solid var(--edge);
  border-bottom-width: 3px;
  border-radius: 7px;
  background: var(--paper);
  line-height: 1.2;
  touch-action: manipulation;
}

.key:hover { border-color: var(--water) }
.key b { font-size: 1.05rem }
.key small { font-size: 0.68rem; color: var(--thirsty) }
.opens { border-color: light-dark(#1f7a4d, #5fbf85); background: light-dark(#bfeecb, #1d4a31) }
.unlisted { opacity: 0.35 }
.erase { grid-column: span 2; grid-template-rows: auto; font-size: 1.2rem }

@container (max-width: 48rem) {
  .keyboard { grid-template-columns: repeat(14, 1fr) }
}

@container (max-width: 32rem) {
  .keyboard { grid-template-columns: repeat(9, 1fr); padding: 0 0.4rem }
  .erase { grid-column: auto }
}

/* A phone on its side. This repeats the query in app.css, and has to match it. */
@media (min-width: 35rem) and (max-width: 60rem) and (max-height: 30rem) {
  .keyboard { grid-area: keys; grid-template-columns: repeat(7, minmax(0, 1fr)); padding: 0 0.4rem 0.4rem }
  .key { height: auto; min-height: 2.4rem }
  .erase { grid-column: span 2 }
}

@media (forced-colors: active) {
  .opens, .opens:hover { forced-color-adjust: none; border-color: ButtonText; background: ButtonText }
  .opens b, .opens small { color: ButtonFace }
}
