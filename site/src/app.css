/* The picture is twice as wide as it's high, so a short window gets a narrower page. */
main {
  display: grid;
  grid-template:
    "header header" auto
    "board briefing" auto
    "board logbook" minmax(0, 1fr) / minmax(0, 1fr) 18rem;
  gap: 0 1.25rem;
  max-width: clamp(64rem, 200dvh - 14rem, 100rem);
  margin: 0 auto;
  padding: 0 1.25rem 1rem;
}

header { grid-area: header; display: flex; align-items: center; gap: 0.5rem; min-height: 3.75rem }
h1 { margin: 0 auto 0 0; font-size: 1.45rem }

.board {
  grid-area: board;
  container-type: inline-size;
  overflow: hidden;
  border: 1px solid var(--edge);
  border-radius: 14px;
  background: var(--panel);
}

.controls { display: grid; gap: 0.8rem; padding: 0.9rem 0 }

@media (max-width: 60rem) {
  main { grid-template: "header" "briefing" "board" "logbook" / minmax(0, 1fr); padding-inline: 0.5rem }
  h1 { font-size: clamp(1rem, 5vw, 1.45rem) }
  .board { margin-bottom: 0.6rem }
}

/* A phone on its side has the keys beside the picture, which is as large as leaves room for the
   word under it. A query can't be given a name, so this one is repeated in arrival.css, entry.css,
   keyboard.css and logbook.css. Change all five together. */
@media (min-width: 35rem) and (max-width: 60rem) and (max-height: 30rem) {
  main { grid-template: "briefing header" 3rem "board board" "logbook logbook" / minmax(0, 1fr) auto; gap: 0 0.75rem }
  header { min-height: 0 }
  h1 { position: absolute; width: 1px; overflow: hidden; clip-path: inset(50%); white-space: nowrap }

  .board {
    display: grid;
    grid-template:
      "picture remark" auto
      "picture keys" auto
      "entry keys" auto / max(19rem, min(56%, 2 * (100dvh - 8.25rem))) minmax(0, 1fr);
  }

  .picture { grid-area: picture; container-type: inline-size }
  .controls { display: contents }
}
