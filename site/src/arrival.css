.arrival {
  display: flex;
  flex-wrap: wrap;
  align-items: center;
  justify-content: space-evenly;
  gap: 0.8rem 1rem;
  min-height: 9.75rem;
  padding: 0 1rem;
}

.verdict { flex: 1 1 14rem; max-width: 24rem; display: grid; text-wrap: balance; gap: 0.3rem; text-align: center }
h2, p { margin: 0 }
h2 { font-size: 1.6rem }
.worst { color: var(--bad) }

.award { font-size: 2.6rem; line-height: 1; animation: pop 500ms cubic-bezier(0.3, 1.6, 0.6, 1) }

@keyframes pop { from { scale: 0 } }

.cheapest { width: 15.5rem }
h3 { margin: 0 0 0.4rem; font-size: 1rem }

.choices { display: grid; gap: 0.4rem; width: 11.5rem }

/* A phone on its side. This repeats the query in app.css, and has to match it. */
@media (min-width: 35rem) and (max-width: 60rem) and (max-height: 30rem) {
  .arrival { grid-area: 1 / 2 / -1; gap: 0.4rem; padding: 0.4rem }
  .verdict { gap: 0.1rem; font-size: 0.85rem; line-height: 1.3 }
  .award { font-size: 1.6rem }
  h2 { font-size: 1.15rem }
  .cheapest { max-width: 100% }
  .choices { grid-template-columns: 1fr 1fr; gap: 0.25rem; width: 100% }
  .choices button { padding: 0 0.25rem; font-size: 0.8rem; line-height: 1.1; white-space: normal }
}
