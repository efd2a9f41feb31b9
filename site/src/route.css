.route { --letter-width: 1.35rem; display: grid; gap: 5px; margin: 0; padding: 0; list-style: none }
li { display: flex; align-items: center; gap: 0.5rem; margin: 0 }
li :global(.stop) { flex: 1 }
