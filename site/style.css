@import "stet/look";

@palette { color: #1f6b4e; gray: warm }

:root {
  --font-heading: "Iowan Old Style", "Palatino Linotype", Georgia, "DejaVu Serif", serif;
  --paper: light-dark(#f8f1e0, #141a1f);
  --water: light-dark(#2f8fc4, #2a78b0);
  --timber: light-dark(#6b4423, #8a6038);
  --iron: light-dark(#33454a, #8fa0ab);
  --foundation: light-dark(#2f3d3c, #1d262c);

  --fill-time: 800ms;
  --sail-time: 450ms;
}

body { background: var(--paper) }

@media (prefers-reduced-motion: reduce) {
  *, ::before, ::after { animation: none !important; transition: none !important }
}
