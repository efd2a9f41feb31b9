main { max-width: 60rem; margin: 0 auto; padding: 0 1.25rem 1rem }

header { display: flex; align-items: center; gap: 0.5rem; min-height: 3.75rem }
h1 { margin: 0 auto 0 0; font-size: 1.45rem }

.board {
  overflow: hidden;
  border: 1px solid var(--edge);
  border-radius: 14px;
  background: var(--panel);
}

.controls { display: grid; gap: 0.8rem; padding: 0.9rem 0 }
