@import "stet/look";

@palette { color: #f2b84b; gray: cool }

:root {
  --font-heading: Georgia, "Times New Roman", serif;
  --gold: #ffd98a;
  --panel: rgb(18 20 56 / 0.82);
}

html, body { height: 100%; overflow: hidden; background: #121a45; color: #f1eeff; }
main { user-select: none; }
canvas { position: fixed; inset: 0; width: 100%; height: 100%; touch-action: none; cursor: grab; }
canvas:active { cursor: grabbing; }

/* The words lie over the canvas, and let the pointer through to it. */
header, footer { position: fixed; inset-inline: 0; display: flex; pointer-events: none; }

/* The camera keeps the bear below the header, so its box is no taller than its words. */
header {
  --margin: clamp(0.5rem, 2vw, 1.4rem);
  top: 0;
  flex-wrap: wrap;
  align-items: center;
  justify-content: space-between;
  gap: 0.1rem var(--margin);
  padding: clamp(0.3rem, 2vh, 0.8rem) var(--margin) 0;
}

header::before { content: ""; position: absolute; inset: 0 0 -2rem; z-index: -1; background: linear-gradient(rgb(12 14 44 / 0.75), transparent); }

h1 { margin: 0; font: italic clamp(1rem, 2.6vw, 1.6rem) var(--font-heading); color: var(--gold); }

.trail-map { display: flex; flex: 1 1 8rem; max-width: 34rem; align-items: center; gap: 0.4rem; color: #ff9a4a; }
.trail-map [role="img"] { flex: 1; min-width: 0; overflow: visible; pointer-events: auto; touch-action: none; cursor: ew-resize; }
.trail-map line { stroke: #8d8fd0; stroke-width: 0.2; }
.trail-map [role="img"] path { stroke: var(--gold); stroke-width: 0.6; stroke-linecap: round; }
.trail-map .waiting { fill: #ff9a4a; stroke: #121a45; stroke-width: 0.35; }
.trail-map .paid { fill: #59e0c5; stroke: #121a45; stroke-width: 0.35; }
.trail-map circle { fill: #e01820; stroke: white; stroke-width: 0.25; }

.tally { display: flex; gap: var(--margin); margin: 0; white-space: nowrap; line-height: 1.3; }
.tally div { display: block; }
.tally dt { font-size: clamp(0.6875rem, 1.6vw, 0.75rem); color: #c9c6ee; }
.tally dd { margin: 0; font-size: clamp(1rem, 2.4vw, 1.2rem); font-variant-numeric: tabular-nums; color: var(--gold); }

/* These figures outgrow their labels, and the header mustn't shift when they do. */
.tally .lanterns { min-width: 3.7em; }
.tally .purse { min-width: 4ch; }

/* The tools are in the middle, under the bear, and Undo is to one side of both. For dressing, the
   camera keeps the bear above this whole box. */
footer { bottom: 0; display: grid; grid-template: "hint hint hint" ". tools undo" / 1fr auto 1fr; place-items: end center; gap: 0.35rem; padding: 0.6rem; }
.hint { grid-area: hint; margin: 0; padding: 0.2rem 0.9rem; border-radius: 1rem; background: var(--panel); text-align: center; }

.toolbar, .undo { display: flex; border-radius: 0.9rem; background: var(--panel); pointer-events: auto; }
.toolbar { grid-area: tools; align-self: stretch; align-items: center; gap: 0.15rem; padding: 0.3rem; }
.undo { grid-area: undo; place-self: stretch start; }
.undo button { min-width: 3rem; min-height: 2.75rem; height: auto; border-radius: inherit; touch-action: manipulation; }
.toolbar button, .undo button { color: inherit; white-space: nowrap; }
.toolbar button[aria-pressed="true"] { background: var(--gold); color: #2b1a08; }

/* A figure's progress and the card are never shown together. In a wide window they go to one side
   of the bear, whose arms reach about a quarter of the window's height. */
.news { position: absolute; top: calc(100% + var(--margin)); left: var(--margin); max-width: calc(50vw - 25vh - var(--margin)); }
.outcome, .doorstep { margin: 0; padding: 0.9rem 1.3rem; border-radius: 0.9rem; background: var(--panel); }
.outcome h2, .outcome strong, .doorstep { font: italic 1.5rem var(--font-heading); color: var(--gold); }
.outcome h2 { margin: 0 0 0.3rem; }
.outcome p { margin: 0; }
.outcome span { margin-left: 0.5em; white-space: nowrap; color: #59e0c5; }
.doorstep { white-space: nowrap; }

.toasts { --toasts-inset: 5.5rem 1rem auto auto; }

@media (max-width: 48rem) {
  .hint { font-size: 0.8rem; }
  .toolbar button, .undo button { flex-direction: column; gap: 0.15rem; height: auto; padding: 0.4rem 0.55rem; font-size: 0.75rem; }
}

@media (max-width: 48rem) or (max-height: 30rem) {
  .outcome, .doorstep { padding: 0.3rem 0.7rem; font-size: 0.8rem; line-height: 1.25; }
  .outcome h2, .outcome strong, .doorstep { margin: 0; font-size: 1.05rem; }
}

/* In any other they go above it. There's always room for the progress, so the camera stays put. */
@media (max-aspect-ratio: 13/10) {
  .news { position: static; display: flex; flex-basis: 100%; justify-content: center; align-items: start; max-width: none; min-height: 2.4rem; text-align: center; }
  .doorstep { padding-block: 0.3rem; }
}

@media (max-aspect-ratio: 13/10) and (max-width: 48rem) {
  header { justify-content: center; }
  h1 { font-size: 1.2rem; }
  .trail-map { flex-basis: 100%; max-width: none; padding-inline: max(50% - 13rem, 0px); }
  .tally { flex: 0 1 26rem; justify-content: space-between; gap: 0.3rem; }
  .news { min-height: 1.9rem; }
  .toasts { --toasts-inset: auto 1rem 4.4rem auto; }
}

/* Here the tools fill their row, so Undo goes beside the hint, and toasts leave room for it. */
@media (max-width: 28rem) {
  footer { grid-template: "hint undo" "tools tools" / minmax(0, 1fr) auto; }
  .hint { padding-inline: 0.5rem; }
  .undo { align-self: end; }
}

@media (max-aspect-ratio: 13/10) and (max-width: 28rem) {
  .toasts { --toasts-inset: auto 4.1rem 4.4rem 0.6rem; max-width: calc(100vw - 4.7rem); }
}
