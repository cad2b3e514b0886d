/* How the engraving is inked. There's a class for each Pen in src/shapes.stet. */
.engraving {
  --paper: #f3ead3;
  --highlight: #fffbf0;
  --light-wash: #e9d8b4;
  --deep-wash: #bfa37a;
  --ink: #2a2018;
  --faint-ink: #7d6e5b;
  --red: #c4432b;
  --green: #86ad98;
  --leaf: #6f8757;
  --blue: #27588c;
  --gold: #eebc4e;
  --water: #7db4d2;
  --white-water: #b7dbea;
  --timber: #c98f4a;
  --recess: #4a3423;
  fill: none;
  stroke: var(--ink);
  stroke-width: 0.8;
  stroke-linecap: round;
  stroke-linejoin: round;
}

.engraving :is(rect, text) { stroke: none }
.paper, .paving { fill: var(--paper) }
.light-wash { fill: var(--light-wash) }
.deep-wash { fill: var(--deep-wash) }
.no-wash { fill: none }
.ruling { fill: var(--ink) }

.lit { fill: var(--highlight) }
.half_lit { fill: url(#half-lit) }
.shaded { fill: url(#shaded) }
.unlit { fill: url(#unlit) }
.hatch { fill: url(#hatch); stroke: none }
.ink { fill: var(--ink); stroke: none }
.red { fill: var(--red) }
.green { fill: var(--green) }
.leaf { fill: var(--leaf) }
.gold { fill: var(--gold) }
.mist { fill: var(--paper); stroke: var(--faint-ink) }
.heavy_line { stroke-width: 1.6 }
.hairline { stroke-width: 0.45 }
.faint_line { stroke: var(--faint-ink); stroke-width: 0.55 }

/* Water is edged in its own color, so that no seam shows between one tile's and the next's. */
.water { fill: var(--water); stroke: var(--water); stroke-width: 1 }
.cascade { fill: var(--white-water); stroke: var(--white-water) }
.ripple { stroke: var(--blue); stroke-width: 0.65 }
.glint { stroke: var(--highlight); stroke-width: 1.1 }
.foam { fill: var(--highlight); stroke: var(--blue); stroke-width: 0.45 }

/* So is a wheel, which is drawn in two slices. */
.timber { fill: var(--timber); stroke: var(--timber) }
.recess { fill: var(--recess); stroke: var(--recess) }

/* A sketch has flat washes in place of hatching. */
.sketch .half_lit { fill: #dbcaa7 }
.sketch .shaded { fill: #967e5e }
.sketch .unlit { fill: #5b4a36 }

.miniature { --ink: #4d3f31; stroke-width: 0.45 }
.miniature .shaded { fill: var(--deep-wash) }
.miniature .cascade { fill: var(--water); stroke: var(--water) }

.engraving text {
  fill: var(--ink);
  font-family: "Iowan Old Style", "Palatino Linotype", Palatino, Georgia, "Liberation Serif", serif;
  text-anchor: middle;
}

.title { font-size: 19px; letter-spacing: 0.12em; text-transform: uppercase }
.title.long { font-size: 15px; letter-spacing: 0.03em }
.summary { font-size: 13px; font-style: italic }

.climber { stroke-width: 0.05 }
.cloak { fill: var(--blue) }
.face { fill: var(--highlight) }
.legs { stroke-width: 0.14 }
.staff { stroke-width: 0.07 }

/* These are in masks, where black hides. */
.uncovered { fill: white; stroke: white }
.solid-cover { fill: black; stroke: black }
.thin-cover { stroke: black; stroke-width: 0.6 }

.halo { stroke: var(--highlight); stroke-width: 6; opacity: 0.85 }
.dotted { stroke: var(--red); stroke-width: 2.6; stroke-dasharray: 0.1 5 }
.gap circle { fill: var(--red); stroke: var(--highlight); stroke-width: 1.2 }
.thread, .ring { stroke: var(--red); stroke-width: 2.6 }
.count circle { fill: var(--red); stroke: var(--highlight); stroke-width: 1.2 }
.engraving .count text { fill: var(--highlight); font-size: 13px; font-weight: 700 }
.phantom { stroke: var(--red); stroke-width: 1.3 }

/* These are in the dark ink, since a count's stem may lie along the red thread. */
.stems { stroke-width: 1.6 }
.tips { stroke-width: 5 }
