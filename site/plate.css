/* How the engraving is inked. */
.engraving {
  --paper: #f3ead3;
  --ink: #2a2018;
  stroke-linecap: round;
  stroke-linejoin: round;
}

.engraving .paper { fill: var(--paper) }
.engraving .ruling { fill: var(--ink) }

.engraving :is(.lit, .half_lit, .shaded, .dark, .line) { stroke: var(--ink); stroke-width: 0.9 }
.engraving .lit { fill: var(--paper) }
.engraving .half_lit { fill: url(#half-lit) }
.engraving .shaded { fill: url(#shaded) }
.engraving .dark { fill: url(#dark) }
.engraving .ink { fill: var(--ink) }
.engraving .line { fill: none }
.engraving .hairline { fill: none; stroke: var(--ink); stroke-width: 0.5 }
