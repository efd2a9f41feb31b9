@import "stet/look";

@palette { color: #1f6b4e; gray: warm }

:root {
  --font-heading: "Iowan Old Style", "Palatino Linotype", Georgia, "DejaVu Serif", serif;
  --paper: light-dark(#f8f1e0, #141a1f);
  --water: light-dark(#2f8fc4, #2a78b0);
  --timber: light-dark(#6b4423, #8a6038);
  --iron: light-dark(#33454a, #8fa0ab);
  --foundation: light-dark(#2f3d3c, #1d262c);
  --panel: light-dark(#fffcf4, #1c242b);
  --edge: light-dark(#dccfb0, #38444e);
  --good: light-dark(#17663f, #7fdba0);
  --thirsty: light-dark(#9a5200, #ffc266);
  --bad: light-dark(#b02a21, #ff9d92);

  /* A gate's sign, in the picture, between the tiles and beside the posted difference. */
  --sign-open: #9be3ae;
  --sign-open-rim: #1f7a4d;
  --sign-shut: #fffaf0;
  --sign-shut-rim: #c8372d;
  --sign-text: #2a1a0e;

  --fill-time: 800ms;
  --sail-time: 450ms;
}

h2, h3 { font-family: var(--font-heading) }
button:not(.primary, .plain, .ghost) { background: light-dark(#eee3c8, #2c3841) }
button:not(.primary, .plain, .ghost):enabled:hover { background: var(--edge) }
html, body { background: var(--paper) }

@media (prefers-reduced-motion: reduce) {
  *, ::before, ::after { animation: none !important; transition: none !important }
}

@media (forced-colors: active) {
  button.primary:enabled { forced-color-adjust: none; background: ButtonText; color: ButtonFace; outline-color: Highlight }
}
