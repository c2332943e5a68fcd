@import "stet/look";
@palette { color: #e8b96a; gray: cool }

:root {
  --font-size: 14px;
  --font-heading: "Iowan Old Style", Palatino, Georgia, serif;
  --glass: rgb(9 18 26 / 0.85);
  --edge: rgb(255 255 255 / 0.14);
  --halo: 0 1px 3px black, 0 0 10px black;
  --ledger-height: 8rem;
}

html, body { margin: 0; height: 100%; overflow: hidden; background: #0b141c; }
main { position: fixed; inset: 0; display: grid; grid-template: minmax(0, 1fr) auto / minmax(0, 1fr); }

.stage { position: relative; overflow: clip; }
canvas { position: absolute; inset: 0; width: 100%; height: 100%; touch-action: none; cursor: grab; outline-offset: -2px; }
canvas.over-water { cursor: pointer; }
.no-gpu { position: absolute; top: 50%; left: 50%; translate: -50% -50%; }

.keyboard-ring, .keys { display: none; position: absolute; pointer-events: none; }
canvas:focus-visible ~ .keyboard-ring, canvas:focus-visible ~ .keys { display: block; }
.keyboard-ring { z-index: 1; width: 1.1rem; height: 1.1rem; translate: -50% -50%; border: 2px solid #ffe3b0; border-radius: 50%; box-shadow: 0 0 0 2px black; }
.keys { bottom: 0.8rem; left: 0.8rem; max-width: min(24rem, 100% - 1.6rem); margin: 0; padding: 0.4rem 0.8rem; border-radius: 0.7rem; background: var(--glass); }

.heading { position: absolute; top: 0; left: 0; width: min(32rem, 100%); padding: 1.2rem 7rem 5rem 1.5rem; color: #f2ecdd; text-shadow: var(--halo); pointer-events: none; background: radial-gradient(farthest-side at 0 0, rgb(6 13 20 / 0.85) 45%, transparent); }
.heading h1 { width: fit-content; margin: 0; font: italic 2.2rem/1.15 var(--font-heading); }
.heading p { margin: 0.4rem 0 0.2rem; }
.heading button { pointer-events: auto; }
dialog .introduction { display: none; }
dialog h2:focus { outline: none; }
.guide { display: block; }
.guide dt { font-weight: 600; color: #ffe3b0; }
.guide dd { margin: 0 0 0.8rem; }

.story { position: absolute; top: 0.8rem; left: 0.8rem; width: min(23rem, 100% - 1.6rem); padding: 0.6rem 1rem 0.9rem; border: 1px solid var(--edge); border-radius: 0.7rem; background: var(--glass); }
.story header { display: flex; gap: 0.4rem; align-items: center; }
.story h2 { margin: 0 auto 0 0; font: italic 1.3rem var(--font-heading); }
.story .doing { margin: 0.2rem 0 0.5rem; color: #ffe3b0; }
.story dl { display: grid; grid-template-columns: 5.2rem 1fr; gap: 0.2rem 0.4rem; margin: 0; }
.story dd { display: flex; align-items: center; gap: 0.5rem; margin: 0; font-variant-numeric: tabular-nums; }
.gauge > span { width: 75%; height: 0.45rem; border-radius: 1rem; background: var(--edge); }
.gauge span span { display: block; height: 100%; border-radius: inherit; background: #e8b96a; }

/* The ledger's height is fixed, so that the picture doesn't jump when a run is founded. The runs
   have its whole width, and just two rows of its height. Any more are scrolled to. */
.ledger { display: grid; grid-template: auto 1fr / minmax(0, 22rem) 1fr minmax(0, 22rem) auto; gap: 0 1.5rem; align-items: center; height: var(--ledger-height); padding: 0.3rem 1rem 0.2rem; border-top: 1px solid var(--edge); background: #0b141c; font-variant-numeric: tabular-nums; }
.ledger p { margin: 0; font-size: 0.8rem; color: var(--muted-foreground); white-space: nowrap; }
.runs { grid-column: 1 / -1; display: flex; flex-wrap: wrap; align-content: start; gap: 4px; height: calc(2 * 1.75rem + 8px); margin: 0; padding: 2px; overflow: auto; list-style: none; }
.runs li { display: flex; margin: 0; }
.runs button { height: 1.75rem; min-height: 0; gap: 0.4rem; white-space: nowrap; }
.runs b { min-width: 2ch; }
.swatch { display: inline-flex; flex: none; width: 1.7rem; height: 0.8rem; flex-direction: row-reverse; clip-path: polygon(0 8%, 22% 40%, 42% 10%, 65% 0, 86% 16%, 100% 50%, 86% 84%, 65% 100%, 42% 90%, 22% 60%, 0 92%, 6% 50%); }
.swatch span { flex: 1; }

.endings p span { margin-left: 0.4rem; }
.tally { display: grid; grid-template-columns: repeat(50, 1fr); gap: 2px; height: 1rem; margin-bottom: 0.4rem; }
.tally span { border-radius: 2px; background: currentColor; }
.ended-home { color: #86b3ae; }
.ended-worn_out { color: #f0b45a; }
.ended-lost { color: #ff7f7f; }
.logs { display: grid; grid-template-columns: auto auto; justify-content: start; column-gap: 0.8rem; }
.logs button { grid-area: 1 / 2 / 3; align-self: center; min-width: 9.4em; white-space: nowrap; }
.woodpile { display: flex; gap: 3px; height: 1rem; margin-bottom: 0.4rem; }
.woodpile span { width: 5px; border-radius: 2px; background: var(--edge); }
.woodpile .in-hand { background: #b9824a; }
.year { display: grid; grid-template-columns: 6.6rem 1fr; gap: 0.3rem 0.4rem; align-items: center; }
.year .season { color: #f2ecdd; }
.year .forecast { grid-column: 1 / -1; }

/* A year begins and ends at the height of autumn. */
.track { position: relative; height: 0.45rem; border-radius: 1rem; background: linear-gradient(90deg, #c98a3c 12.5%, #a9c4e0 0 37.5%, #74b45e 0 62.5%, #d9cb6a 0 87.5%, #c98a3c 0); }
.track span { position: absolute; top: 50%; width: 0.8rem; height: 0.8rem; translate: -50% -50%; border: 2px solid #0b141c; border-radius: 50%; background: white; }

/* Messages stand over the woods by the sea, where they hide no flood, and above the keys' hint. */
.toasts { --toasts-inset: auto auto calc(var(--ledger-height) + var(--hint-height, 0rem) + 1rem) 1rem; }
main:has(canvas:focus-visible) { --hint-height: 4.5rem; }

/* The words in the bar wrap, to leave room for the button beside the logs. */
@media (max-width: 1100px), (max-height: 520px) {
  .ledger { column-gap: 0.8rem; }
  .endings p, .year .forecast { font-size: 0.7rem; line-height: 1.2; white-space: normal; }
  .endings p span { display: inline-block; white-space: pre; }
}

@media (max-width: 800px) {
  :root { --ledger-height: 11.5rem; }
  .heading { padding: 0.8rem 2rem 3rem 1rem; }
  .heading h1 { font-size: 1.6rem; }
  .ledger { grid-template: auto 1fr 1fr auto / minmax(0, 1fr) auto; padding: 0.3rem 0.7rem; }
  .runs { flex-wrap: nowrap; height: auto; }
  .endings, .logs { grid-column: 1 / -1; }
}

/* In a narrow window the introduction needs the space above the map, which is 57vw high. */
@media (max-width: 800px) and (max-height: calc(480px + 57vw)), (max-height: 520px) {
  .heading .introduction { display: none; }
  dialog .introduction { display: block; }
}

@media (max-height: 520px) {
  :root { --ledger-height: 5.6rem; }
  .ledger { grid-template: auto 1fr / minmax(0, 1fr) auto minmax(0, 1.15fr) auto; }
  .runs { flex-wrap: nowrap; height: auto; }
  .ledger p { overflow: hidden; font-size: 0.7rem; }
  .endings, .logs { grid-column: auto; }
  .tally { height: 0.7rem; margin-bottom: 0.2rem; }
  .logs button { font-size: 0.7rem; }
}
