@import "stet/look";
@import "./plate.css";

@palette { color: #d9583b; gray: warm }

:root {
  --font-sans: "Iowan Old Style", "Palatino Linotype", Palatino, Georgia, "Liberation Serif", serif;
  --font-heading: var(--font-sans);
  --font-size: 16px;
  --radius: 4px;
  --wall: #1d1916;
  --gilt: #d8b878;
  --margin: 1.25rem;
}

:root, body { background: var(--wall) }

/* The print hangs in the middle of the wall, as tall as the window lets it be. */
.workshop {
  --print-width: min((100dvh - 2 * var(--margin)) * 0.75, 100vw - 40rem);
  display: grid;
  grid-template:
    "title print notes" auto
    "dials print notes" auto
    "sharing print notes" auto
    "tally print notes" 1fr / minmax(16rem, 20rem) var(--print-width) minmax(16rem, 22rem);
  justify-content: center;
  gap: 1.25rem clamp(1.5rem, 3vw, 3.5rem);
  padding: var(--margin);
  background: none;
}

.workshop > header { grid-area: title }
.workshop h1 { font-size: 2.1rem; font-weight: 400; line-height: 1.05; color: var(--gilt) }
.workshop > header p { margin: 0.6rem 0 0; font-style: italic; color: var(--muted-foreground) }

.print { grid-area: print; align-self: start; position: sticky; top: var(--margin) }
.print .zoomable-buttons { inset: auto 4.5% 7.5% auto; flex-direction: column; gap: 3px }
.print .zoomable-buttons button { border: 1px solid #2a2018; background: #fffbf0; color: #2a2018 }
.print .zoomable-buttons [aria-disabled="true"]:not(:focus) { display: none }

.sheets { position: relative; width: var(--print-width) }
.sheets .engraving { display: block; width: 100% }

/* The hint gives the moving figures a layer of their own. */
.sheets .overlay { position: absolute; inset: 0; will-change: opacity }

.dials { grid-area: dials; display: grid; gap: 0.75rem; align-content: start }
.dials > small { margin-top: -0.6rem; font-style: italic }

.dial { display: grid; grid-template-columns: 1fr auto; gap: 0.1rem }
.dial .reading { font-style: italic; font-weight: 400; color: var(--gilt) }
.dial input { grid-column: 1 / -1; width: 100% }

.kinds { display: flex; flex-flow: row wrap; gap: 0.4rem 1rem; margin: 0; padding: 0; border: 0 }

.notes { grid-area: notes; display: grid; gap: 1rem; align-content: start }

.side-view { margin: 0 }
.side-view svg { display: block; width: 100% }
.side-view figcaption { margin-top: 0.5rem; font-size: 0.9rem; color: var(--muted-foreground) }
.side-view b { font-weight: 400; color: var(--gilt) }

.turning { display: grid; gap: 0.75rem }
.turnable .sheets { cursor: ew-resize; user-select: none }

.ledger h2 { display: flex; flex-wrap: wrap; justify-content: space-between; align-items: baseline; gap: 0 0.75rem; font-size: 1rem; font-weight: 400; color: var(--gilt) }
.ledger h2 small { font-size: 0.85rem; font-style: italic; color: var(--muted-foreground) }
.ledger ul { margin: 0.4rem 0 0; padding: 0; list-style: none; border-top: 1px solid var(--border) }
.ledger li { margin: 0; border-bottom: 1px solid var(--border) }

.route { display: grid; grid-template-columns: 4.5rem 1fr auto; width: 100%; padding: 0.3rem 0.5rem; text-align: start }
.route:hover { background: var(--muted) }
.route[aria-pressed="true"] { background: #4a2118; box-shadow: inset 3px 0 var(--primary) }
.route > :last-child { font-style: italic }
.route .endless { color: var(--gilt) }

/* A high-contrast theme doesn't replace a pressed button's colors, so it takes the theme's own pair. */
@media (forced-colors: active) {
  .route[aria-pressed="true"] { background: Highlight; color: HighlightText; box-shadow: none }
  .route[aria-pressed="true"] > span { color: inherit }
}

.left-out { margin-top: 0.75rem; font-size: 0.9rem; color: var(--muted-foreground) }

.tally { grid-area: tally; align-self: start; display: flex; gap: 0.75rem; align-items: center }
.tally button { flex: none }
.tally p { margin: 0; font-style: italic; color: var(--muted-foreground) }
.tally b { font-style: normal; font-weight: 400; font-variant-numeric: tabular-nums; color: var(--gilt) }

.sharing { grid-area: sharing; display: grid; grid-template-columns: 1fr 1fr; gap: 0.5rem }

/* With less room, everything else goes in one column beside the print. */
@media (width < 72rem) {
  .workshop {
    --print-width: min((100dvh - 2 * var(--margin)) * 0.75, 100vw - 22rem);
    grid-template:
      "print title" "print turning" "print dials" "print ledger" "print side" "print tally"
      "print sharing" 1fr / var(--print-width) minmax(16rem, 22rem);
  }

  .notes { display: contents }
  .turning { grid-area: turning }
  .ledger { grid-area: ledger }
  .side-view { grid-area: side }
  .sharing { align-self: start }
}

/* On a phone, the print stays at the top while the controls scroll under it. */
@media (width < 40rem) {
  .workshop {
    --margin: 1rem;
    --print-width: min(56svh * 0.75, 100vw - 2 * var(--margin));
    grid-template: "title" "print" "turning" "dials" "ledger" "side" "tally" "sharing" / minmax(0, 1fr);
    gap: 1rem;
  }

  .workshop h1 { font-size: 1.8rem }

  .print {
    top: 0;
    z-index: 1;
    display: grid;
    grid-template-columns: var(--print-width);
    justify-content: center;
    margin: -0.5rem calc(-1 * var(--margin));
    padding-block: 0.5rem;
    background: var(--wall);
  }

  /* The keyboard takes the room that the field would have had. */
  .workshop:has(.seed:focus) .print { position: static }

  .side-view svg { max-height: 34svh; background: var(--paper) }

  :root { scroll-padding-top: 60svh }
}
