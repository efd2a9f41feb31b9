.help { width: 34rem; max-width: calc(100vw - 1.5rem); background: var(--panel); font-size: 1rem }
ol { display: grid; gap: 0.5rem; padding-left: 1.3rem }
h2:focus { outline: none }
