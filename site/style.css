@import "stet/look";
@import "./styles/paper.css";
@import "./styles/panel.css";
@import "./styles/strips.css";
@import "./styles/guide.css";

@palette { color: #0f6d8c; gray: warm }

:root {
  --font-heading: "Iowan Old Style", "Palatino Linotype", Palatino, Georgia, "Liberation Serif", serif;
  --font-typed: ui-monospace, "SF Mono", Menlo, Consolas, "Liberation Mono", monospace;
  --paper: light-dark(#fbf7ee, #1c1b19);
  --ruling: light-dark(#e8e0cf, #32302b);
  --margin-line: light-dark(#e9a99d, #6b3a33);
  --highlighter: light-dark(rgb(255 209 102 / 0.32), rgb(255 209 102 / 0.15));
  --gold: #ffd166;
  --flag: light-dark(#b3361c, #ff9d85);
}

.place-0 { --place: light-dark(#0a6f66, #5ed6c4) }
.place-1 { --place: light-dark(#2a5bc0, #8fb8ff) }
.place-2 { --place: light-dark(#ad2c6b, #ff9ec7) }
.place-3 { --place: light-dark(#41700e, #a9d977) }
.place-4 { --place: light-dark(#7040bd, #c7a8ff) }
.place-5 { --place: light-dark(#0b6a94, #7bd8f7) }

body { background: var(--paper) }

@media screen and (width >= 62rem) {
  .desk { display: grid; grid-template-columns: minmax(0, min(51%, 44rem)) minmax(0, 1fr) }
  .desk .back { display: none }
  .desk .panel { position: sticky; top: 0; height: 100dvh; overflow-y: auto }
}
