/* This lengthens the page, so that whatever the notice covers can be scrolled clear of it. */
.save-warning { grid-column: 1 / -1; height: 4.5rem }

p {
  position: fixed;
  inset: auto 1rem 1rem;
  display: flex;
  align-items: center;
  gap: 1rem;
  margin: 0 auto;
  padding: 0.4rem 1rem;
  border: 1px solid transparent;
  border-radius: 10px;
  background: var(--foreground);
  color: var(--paper);
}

button { flex: none; min-height: 2rem; color: inherit; text-decoration: underline }
