@import "stet/look";
@palette { color: #2f7d70; gray: warm }

:root {
  --chalk: #eef3ea;
  --faint-chalk: #b5c9c2;
  --red: #f2506e;
  --yellow: #f6d62e;
  --blue: #45a0f5;
  --font-heading: "Chalkboard SE", "Segoe Print", "Comic Sans MS", "Comic Neue", ui-rounded, system-ui, sans-serif;
}

html, body { margin: 0; height: 100%; overflow: hidden; background: #1d3637; }
main { position: fixed; inset: 0; display: flex; flex-direction: column; color: var(--chalk); }

/* The picture, and the writing on its chalkboard. 1cqh is one of the room's units in a wide window. */
.stage { position: relative; flex: 1; overflow: clip; container-type: size; background: #1d3637; }
.stage > canvas { position: absolute; inset: 0; width: 100%; height: 100%; touch-action: none; }
.cursor-grab { cursor: grab; }
.cursor-grabbing { cursor: grabbing; }
.cursor-pointer { cursor: pointer; }
.cursor-crosshair { cursor: crosshair; }

/* The keyboard's pointer shows only while it has the focus. */
.ring { position: absolute; width: 14px; height: 14px; translate: -50% -50%; border-radius: 50%; pointer-events: none; }
.ring:focus { outline: 3px solid white; outline-offset: 0; box-shadow: 0 0 0 5px black, inset 0 0 0 2px black; }
.ring-help { display: none; position: absolute; inset: auto 0 0; margin: 0; text-align: center; font-size: 13px; background: #000a; pointer-events: none; }
.ring:focus + .ring-help { display: block; }

.chalk { position: absolute; top: 3cqh; width: min(50cqw - 39cqh, 52cqh); font: clamp(11px, 2.15cqh, 28px) / 1.35 var(--font-heading); pointer-events: none; user-select: none; }
.chalk h1, .chalk h2 { margin: 0 0 0.35em; color: var(--chalk); line-height: 1.1; }
.chalk h1 { font-size: 1.7em; }
.chalk p { margin: 0; color: var(--faint-chalk); }
.lesson { left: 4cqh; }
.ledger { right: 4cqh; min-width: min-content; text-align: right; }
.ledger h2 { font-size: 1.2em; }
.ledger p { font-size: 0.8em; }
.ledger .clock { margin-bottom: 0.4em; color: var(--chalk); font-size: 1em; line-height: 1.1; font-variant-numeric: tabular-nums; white-space: nowrap; }
.clock time { margin-right: 0.2em; font-size: 1.7em; font-weight: bold; }
.ledger ul { display: inline-grid; gap: 0.15em; margin: 0.4em 0 0; padding: 0; }
.ledger li { display: flex; justify-content: space-between; gap: 0.8em; margin: 0; font-variant-numeric: tabular-nums; white-space: nowrap; }
.dye-red { color: color-mix(in srgb, var(--red) 60%, white); }
.dye-yellow { color: color-mix(in srgb, var(--yellow) 70%, white); }
.dye-blue { color: color-mix(in srgb, var(--blue) 60%, white); }
.no-gpu { position: absolute; inset: 45% 1rem auto; text-align: center; font-size: 1.3rem; }

/* This is where room.view_for starts to leave space above the flower. */
@container (aspect-ratio < 1.45) {
  .chalk { top: 2cqh; width: 45cqw; font-size: clamp(11px, min(1.9cqh, 3cqw), 24px); }
  .chalk h1, .clock time { font-size: 1.4em; }
  .lesson { left: 4cqw; }
  .ledger { right: 4cqw; }
}

/* On a phone that space is short, so the writing closes up and sheds words to stay off the bloom. */
@container (aspect-ratio < 1.45) and (height < 620px) {
  .chalk { line-height: 1.2; }
  .ledger h2 { display: none; }
}

@container (aspect-ratio < 1.45) and (height < 490px) {
  .chalk h1 { font-size: 1em; white-space: nowrap; }
  .clock time { font-size: 1.2em; }
  .ledger .clock { margin: 0; }
  .ledger ul { gap: 0; margin-top: 0.2em; }
}

@container (aspect-ratio < 1.45) and (height < 400px) {
  .chalk { top: 1cqh; line-height: 1.1; }
  .ledger .key { display: none; }
}

/* The toolbar is the front of the table. */
.toolbar { display: flex; flex-wrap: wrap; justify-content: center; gap: 2px 28px; padding: 6px; background: linear-gradient(#6b4a2b, #4d331d 12%, #402a18); }
.toolbar > div { display: flex; gap: 2px; }
.toolbar > div > button { flex-direction: column; gap: 2px; height: 52px; min-width: min(58px, 13vw); padding: 0 4px; border: 0; border-radius: 10px; box-shadow: none; background: none; color: #f6e9d6; font-size: 12px; }
.toolbar > div > button > svg { width: 24px; height: 24px; color: inherit; }
.toolbar > div > button:hover { background: #ffffff22; }
.toolbar > div > button[aria-pressed="true"] { background: #f6e9d6; color: #402a18; }
.toolbar > .time { flex-basis: 100%; min-width: 0; justify-content: center; align-items: center; gap: 6px; }
.toolbar > .time > button { flex: none; flex-direction: row; gap: 4px; height: 34px; padding: 0 8px; }
.toolbar > .time > button > svg { width: 20px; height: 20px; }
.time > input { flex: 0 1 40rem; min-width: 0; height: 34px; margin: 0; }
.time > input[aria-disabled="true"] { opacity: 0.4; }
.time > time { color: #f6e9d6; font-size: 12px; font-variant-numeric: tabular-nums; }
[data-tool="red"] > svg { fill: var(--red); }
[data-tool="yellow"] > svg { fill: var(--yellow); }
[data-tool="blue"] > svg { fill: var(--blue); }

/* In a narrow window the buttons close up, since another row would take room from the picture. */
@media (width < 860px) {
  .toolbar { justify-content: space-evenly; column-gap: 8px; }
  .toolbar > div > button { min-width: min(55px, 13vw); }
}

@media (width < 360px) {
  .toolbar > div > button { padding: 0 2px; font-size: 11px; }
}

/* A short window has smaller buttons, so that the slider takes no room from the picture. */
@media (height < 600px) {
  .toolbar { gap: 1px 8px; padding: 3px 6px; }
  .toolbar > div > button { gap: 0; height: 40px; min-width: min(46px, 13vw); }
  .toolbar > div > button > svg { width: 20px; height: 20px; }
  .toolbar > .time > button, .time > input { height: 30px; }
}

/* On a phone that's held sideways, they all fit in one row. */
@media (height < 600px) and (width > 630px) {
  .toolbar > div > button { min-width: min(46px, 6.1vw); }
}

/* Opened photographs are side by side, or one above the other in an upright window. */
dialog.comparison { --side: min(50vw - 48px, 100dvh - 150px); width: fit-content; max-width: none; max-height: none; padding: 8px; background: #1d3637; text-align: center; }
.comparison .prints { display: flex; justify-content: center; gap: 8px; margin: 0 0 8px; }
.comparison figure { margin: 0; padding: 6px 6px 4px; border-radius: 3px; background: #ece8dc; }
.comparison canvas { display: block; width: var(--side); height: var(--side); margin: auto; background: #272c3f; }
.comparison figcaption { margin: 4px 0 0; color: #2b2620; font: 13px / 1.25 var(--font-heading); }
.comparison figcaption b { display: block; font-size: 16px; }
.comparison button { margin: 0; }

@media (orientation: portrait) {
  dialog.comparison { --side: min(100vw - 48px, 50dvh - 96px); }
  .comparison .prints { flex-direction: column; }
}

/* A notice answers a tap on a jar, so it keeps clear of them. */
.toasts { --toasts-inset: 0.5rem 1rem auto auto; }
