/* How the engraving is inked. */
.engraving {
  --paper: #f3ead3;
  --highlight: #fffbf0;
  --light-wash: #e9d8b4;
  --deep-wash: #bfa37a;
  --ink: #2a2018;
  --red: #c4432b;
  --green: #86ad98;
  --leaf: #6f8757;
  --blue: #27588c;
  --gold: #eebc4e;
  --faint-ink: #7d6e5b;
  stroke-linecap: round;
  stroke-linejoin: round;
}

.engraving .paper { fill: var(--paper) }
.engraving .light-wash { fill: var(--light-wash) }
.engraving .deep-wash { fill: var(--deep-wash) }
.engraving .ruling { fill: var(--ink) }

.engraving :is(.lit, .half_lit, .shaded, .dark, .paving, .line, .red, .green, .leaf, .gold) { stroke: var(--ink); stroke-width: 0.8 }
.engraving .lit { fill: var(--highlight) }
.engraving .paving { fill: var(--paper) }
.engraving .half_lit { fill: url(#half-lit) }
.engraving .shaded { fill: url(#shaded) }
.engraving .dark { fill: url(#dark) }
.engraving .hatch { fill: url(#hatch) }
.engraving .red { fill: var(--red) }
.engraving .green { fill: var(--green) }
.engraving .leaf { fill: var(--leaf) }
.engraving .gold { fill: var(--gold) }
.engraving .ink { fill: var(--ink) }
.engraving .line { fill: none }
.engraving .hairline { fill: none; stroke: var(--ink); stroke-width: 0.45 }
.engraving .heavy_line { fill: none; stroke: var(--ink); stroke-width: 1.6 }
.engraving .faint_line { fill: none; stroke: var(--faint-ink); stroke-width: 0.55 }
.engraving .mist { fill: var(--paper); stroke: var(--faint-ink); stroke-width: 0.8 }

.engraving text {
  fill: var(--ink);
  font-family: "Iowan Old Style", "Palatino Linotype", Palatino, Georgia, "Liberation Serif", serif;
  text-anchor: middle;
}

.engraving .title { font-size: 19px; letter-spacing: 0.12em; text-transform: uppercase }
.engraving .title.long { font-size: 15px; letter-spacing: 0.03em }
.engraving .summary { font-size: 13px; font-style: italic }

.engraving .climber { stroke: var(--ink); stroke-width: 0.05 }
.engraving .cloak { fill: var(--blue) }
.engraving .face { fill: var(--highlight) }
.engraving .legs { fill: none; stroke-width: 0.14 }
.engraving .staff { fill: none; stroke-width: 0.07 }

/* A sketch is too small for hatching, so it has flat washes and a finer pen. */
.engraving.sketch path { stroke-width: 0.45 }
.engraving.sketch .half_lit { fill: var(--light-wash) }
.engraving.sketch :is(.shaded, .dark) { fill: var(--deep-wash) }
.engraving.sketch .ink { fill: var(--faint-ink) }

.engraving .halo { fill: none; stroke: var(--highlight); stroke-width: 6; opacity: 0.85 }
.engraving .dotted { stroke: var(--red); stroke-width: 2.6; stroke-dasharray: 0.1 5 }
.engraving .gap circle { fill: var(--red); stroke: var(--highlight); stroke-width: 1.2 }

/* These are in masks, where black hides. */
.engraving .solid-cover { fill: black; stroke: black; stroke-width: 0.8 }
.engraving .thin-cover { fill: none; stroke: black; stroke-width: 0.6 }
