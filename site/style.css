@import "stet/look";

@palette { color: #f2b84b; gray: cool }

:root {
  --font-heading: Georgia, "Times New Roman", serif;
  --gold: #ffd98a;
  --panel: rgb(18 20 56 / 0.82);
}

html, body { height: 100%; overflow: hidden; background: #121a45; color: #f1eeff; }
main { user-select: none; }
canvas { position: fixed; inset: 0; width: 100%; height: 100%; touch-action: none; cursor: grab; }
canvas:active { cursor: grabbing; }

/* The words lie over the canvas, and let the pointer through to it. */
header, footer { position: fixed; inset-inline: 0; display: flex; pointer-events: none; }

header {
  top: 0;
  flex-wrap: wrap;
  align-items: center;
  justify-content: space-between;
  gap: 0.4rem 1.5rem;
  padding: 0.8rem 1.4rem 2rem;
  background: linear-gradient(rgb(12 14 44 / 0.75), transparent);
}

h1 { margin: 0; font: italic 1.6rem var(--font-heading); color: var(--gold); }

.trail-map { display: flex; flex: 1 1 6rem; max-width: 34rem; align-items: center; gap: 0.4rem; color: #ff9a4a; }
.trail-map [role="img"] { flex: 1; min-width: 0; overflow: visible; pointer-events: auto; touch-action: none; cursor: ew-resize; }
.trail-map line { stroke: #8d8fd0; stroke-width: 0.2; }
.trail-map [role="img"] path { stroke: var(--gold); stroke-width: 0.6; stroke-linecap: round; }
.trail-map .waiting { fill: #ff9a4a; stroke: #121a45; stroke-width: 0.35; }
.trail-map .paid { fill: #59e0c5; stroke: #121a45; stroke-width: 0.35; }
.trail-map circle { fill: #e01820; stroke: white; stroke-width: 0.25; }

.tally { display: flex; gap: 1.4rem; margin: 0; }
.tally div { display: block; }
.tally dt { font-size: 0.75rem; color: #c9c6ee; }
.tally dd { margin: 0; font-size: 1.2rem; font-variant-numeric: tabular-nums; color: var(--gold); }

footer { bottom: 0; flex-direction: column; align-items: center; gap: 0.35rem; padding: 0.6rem; }
.hint { margin: 0; padding: 0.2rem 0.9rem; border-radius: 1rem; background: var(--panel); text-align: center; }

.toolbar { display: flex; gap: 0.15rem; padding: 0.3rem; border-radius: 0.9rem; background: var(--panel); pointer-events: auto; }
.toolbar button { color: inherit; white-space: nowrap; }
.toolbar button[aria-pressed="true"] { background: var(--gold); color: #2b1a08; }

.outcome, .doorstep { position: fixed; top: 5.5rem; left: 1.4rem; padding: 0.9rem 1.3rem; border-radius: 0.9rem; background: var(--panel); pointer-events: none; }
.outcome h2, .outcome strong, .doorstep { margin: 0 0 0.3rem; font: italic 1.5rem var(--font-heading); color: var(--gold); }
.outcome p { margin: 0; }
.outcome span { margin-left: 0.5em; white-space: nowrap; color: #59e0c5; }

.toasts { --toasts-inset: 5.5rem 1rem auto auto; }

@media (max-width: 48rem) {
  header { justify-content: center; }
  h1 { font-size: 1.3rem; }
  .trail-map { flex-basis: 100%; }
  .outcome { top: 8.5rem; right: 1.4rem; text-align: center; }
  .toolbar button { flex-direction: column; gap: 0.15rem; height: auto; padding: 0.4rem 0.55rem; font-size: 0.75rem; }
}

/* Only a tall window has room for the score above the bear. In any other, it goes to one side. */
@media (min-aspect-ratio: 7/10) {
  .outcome { right: auto; max-width: calc(50vw - 10vh - 1.4rem); }
}

@media (min-aspect-ratio: 7/10) and (max-width: 48rem) {
  .outcome { padding: 0.4rem 0.7rem; font-size: 0.8rem; text-align: left; }
  .outcome h2 { font-size: 1.05rem; }
}
