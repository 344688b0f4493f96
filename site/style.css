@import "stet/look";

@palette { color: #d9a441; gray: cool }

:root {
  --leather: #12292a;
  --paper: #f8f0de;
  --gold: #ecc675;
  --rule: #cf6a5a;
  --font-heading: "Iowan Old Style", "Palatino Linotype", Palatino, Georgia, "Liberation Serif", serif;
  color-scheme: dark;
}

body { background: var(--leather) }

.desk {
  display: grid;
  grid-template: auto minmax(0, 1fr) auto / minmax(0, 1fr);
  height: 100dvh;
  overflow: hidden;
  background: radial-gradient(ellipse at 50% 40%, #21484a, var(--leather) 70%, #0b1a1b);
  color: var(--paper);
  user-select: none;
  -webkit-user-select: none;
}

.desk > header {
  display: flex;
  flex-wrap: wrap;
  align-items: center;
  gap: 0.5rem 1.25rem;
  padding: 0.75rem 1.25rem 0;
}

/* The picture may overflow, and passes beneath these. */
.desk > :is(header, footer) { z-index: 1 }

h1 {
  margin: 0;
  font: italic 500 1.6rem/1.2 var(--font-heading);
  color: var(--gold);
}

.gauge {
  display: flex;
  align-items: center;
  gap: 0.6rem;
  margin: 0;
  font-size: 0.85rem;
  font-variant-numeric: tabular-nums;
  white-space: nowrap;
}

.bar { width: 6rem; height: 4px; border-radius: 2px; overflow: hidden; background: #ffffff26 }
.bar > span { display: block; height: 100%; background: var(--gold) }

.actions { display: flex; flex-wrap: wrap; align-items: center; gap: 0.35rem; margin-inline-start: auto }

.actions > button:not(.ghost) { border: 1px solid #ffffff26; background: #09161780 }
.actions > button:not(.ghost, :disabled):hover { background: #ffffff1a }

.floating-panel, .toast { background: #0d1f20; color: var(--paper) }

.inks { display: flex; margin-inline-end: 0.35rem }
.inks button { width: 2rem; height: 2rem; padding: 0.25rem; border-radius: 50% }
.inks svg { width: 100%; height: 100%; border-radius: 50%; box-shadow: 0 0 0 1px #ffffff59 }
.inks [aria-pressed="true"] svg { box-shadow: 0 0 0 2px var(--gold) }

.letters { display: grid; grid-template-columns: repeat(6, 1fr); gap: 0.15rem }
.letters button { height: 2.6rem; padding: 0; font: italic 1.4rem var(--font-heading) }

.toasts { --toasts-inset: 4rem 1.25rem auto auto }

.desk > footer { display: grid; justify-items: center; gap: 0.5rem; padding: 0 0.75rem 0.9rem }

.trays { display: flex; justify-content: center; gap: 0.5rem; width: 100% }

.toolbar, .winder {
  display: flex;
  align-items: center;
  gap: 0.25rem;
  padding: 0.35rem;
  border: 1px solid #ffffff1a;
  border-radius: 0.9rem;
  background: #091617d9;
}

.toolbar .primary { min-width: 6rem; margin-inline-end: 0.35rem }
.toolbar [aria-pressed="true"] { background: #ecc67529; color: var(--gold) }

/* The look keeps a high-contrast theme from recoloring a pressed button, which would leave it gold. */
@media (forced-colors: active) {
  .toolbar [aria-pressed="true"] { background: Highlight; color: HighlightText }
}

.winder { flex: 0 1 38rem; min-width: 0; padding-inline-start: 0.9rem }
.winder label { display: flex; flex: 1; align-items: center; gap: 0.7rem; margin: 0; white-space: nowrap }
.winder input { flex: 1; width: 0; height: 2rem; margin: 0; accent-color: var(--gold); touch-action: none }
.winder label:has(:disabled) { color: #f8f0de80 }

.advice { margin: 0; font: italic 1.1rem/1.3 var(--font-heading); text-align: center }

/* The picture */

.picture {
  width: 100%;
  height: 100%;
  overflow: visible;
  touch-action: none;
  cursor: crosshair;
}

.picture:focus { outline: none }
.picture:focus-visible .paper { stroke: var(--gold); stroke-width: 50 }

.paper { fill: var(--paper) }
.shadow { fill: none; stroke: #000; stroke-opacity: 0.08; stroke-linejoin: round }
.margin { fill: none; stroke: var(--rule); stroke-linecap: round }
.ink { fill: none; stroke-linecap: round; stroke-linejoin: round }

.tail { fill: #ecc67540; stroke: #c98a1c; stroke-width: 20; cursor: grab }
.tail:not(.beckons) { opacity: 0.45 }
.tail rect { fill: var(--gold); stroke-width: 12 }
.tail text { fill: #2a1c05; stroke: none; font: italic 240px var(--font-heading); text-anchor: middle }
.tail .ripple { fill: none; opacity: 0 }

@media (prefers-reduced-motion: no-preference) {
  .tail.beckons .ripple { animation: ripple 1.6s ease-out 5 }
  .tear:not(.settled) .shred { animation: fly 1.4s cubic-bezier(0.1, 0.8, 0.3, 1) }
  .tear:not(.settled) .shock { animation: shock 0.7s ease-out }
}

.shred, .shock { fill: none; stroke: #f0705a; stroke-width: 36; stroke-linecap: round; opacity: 0 }

@keyframes fly {
  0%, 70% { opacity: 1 }
  to { translate: 1700px 0; rotate: 400deg }
}

@keyframes shock {
  from { opacity: 0.9; scale: 0.1 }
}

@keyframes ripple {
  from { opacity: 1 }
  to { opacity: 0; scale: 2.2 }
}

.halo, .wet { fill: none; stroke-linecap: round; stroke-linejoin: round }
.halo { stroke: #f1d389; stroke-width: 270 }
.wet { stroke: #5fc4d666; stroke-width: 200 }

/* The tools */

.picture.tool-stroke { cursor: pointer }
.picture.tool-comb { cursor: grab }
.picture.tool-comb:active { cursor: grabbing }

.fingertip { fill: #ecc67526; stroke: #c98a1c99; stroke-width: 12 }
.comb { fill: #8a4518; stroke: #8a4518; stroke-width: 42; stroke-linecap: round; opacity: 0.92 }
.pin-shadow { fill: #0000004d }
.pin-head { fill: #d8342b; stroke: #7d1712; stroke-width: 14 }
.pin-shine { fill: #ffffffb3 }
.ruler { stroke: #4b2f10 }
.ruler rect { fill: #dfb672; fill-opacity: 0.93; stroke-width: 12 }
.cursor { stroke: #e2452f; stroke-width: 36; stroke-linecap: round }

/* Small screens */

/* The slider goes above the tools, and its words wrap to leave it as much room as they can. */
@media (width < 68rem), (height < 30rem) and (orientation: landscape) {
  .trays { flex-direction: column; gap: 0.25rem; max-width: 38rem }
  .toolbar { justify-content: space-between }
  .winder { flex: none; padding: 0 0.2rem 0 0.7rem }
  .winder :is(label, button) { gap: 0.4rem; font-size: 0.75rem; line-height: 1.15; white-space: normal }
  .winder span { width: min-content }
  .winder input { height: 2.25rem }
  .winder button { width: 4.2rem; height: 2.25rem; min-height: 0; padding: 0 0.3rem }
  .winder svg { display: none }
}

/* Buttons are larger on a touch screen, and would take two rows on an upright tablet. */
@media (48rem <= width < 54rem) and (height >= 30rem) and (pointer: coarse) {
  .actions > button { padding-inline: 0.55rem; font-size: 0.875rem }
}

@media (width < 48rem), (height < 30rem) and (orientation: landscape) {
  .desk > header { justify-content: space-between; gap: 0.5rem; padding: 0.6rem 0.6rem 0 }
  h1 { font-size: 1.25rem }
  .bar { width: 2rem }
  .actions { flex-wrap: nowrap; width: 100%; gap: 0.25rem }
  .inks { display: grid; grid-template-columns: auto auto; margin-inline-end: 0 }
  .inks button { width: 1.6rem; height: 1.6rem; min-height: 0; padding: 0.2rem }
  .toasts { --toasts-inset: 7rem 0.6rem auto auto }
  .toolbar .primary { min-width: 0 }

  :is(.actions, .toolbar) > button {
    flex: 1 1 auto;
    flex-direction: column;
    gap: 0.15rem;
    height: auto;
    padding: 0.4rem 0.2rem;
    font-size: 0.7rem;
    white-space: nowrap;
  }

  .toolbar > button { flex-basis: 0; min-width: min-content; font-size: 0.8rem }
  .actions > button { align-self: stretch; justify-content: start; white-space: normal; line-height: 1.2 }

  /* It always has room for two lines, so that the sheet doesn't jump when it changes. */
  .advice { display: grid; align-content: center; min-height: 2.6em; font-size: 1rem }
}

/* On a phone that's held sideways, the controls go beside the sheet. A picture with no width at all
   would be drawn at full size, over them. */
@media (height < 30rem) and (orientation: landscape) {
  .desk { grid-template: auto minmax(0, 1fr) / minmax(1px, 1fr) minmax(0, 20.5rem) }
  .picture { grid-row: 1 / 3 }
  .desk > footer { align-content: end }
}
