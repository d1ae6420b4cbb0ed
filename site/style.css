@import "stet/look";
@palette { color: #f2b04e; gray: cool }

:root {
  --radius: 10px;
  --font-size: 14px;
  --font-heading: "Iowan Old Style", Palatino, Georgia, serif;
}

html, body { margin: 0; height: 100%; overflow: hidden; background: #0a0f1c; }
main > canvas { position: fixed; inset: 0; width: 100%; height: 100%; max-width: none; touch-action: none; }
canvas.can-grab { cursor: grab; }
canvas.can-grab:active { cursor: grabbing; }

/* The keyboard's pointer stands in for the canvas's focus ring. It fills in where it can grab. */
canvas:focus-visible { outline: none; }
canvas:not(:focus-visible) + .key-pointer { display: none; }
canvas.can-grab + .key-pointer { background: #ffc86180; }

.key-pointer {
  position: fixed;
  width: 22px;
  height: 22px;
  border: 2px solid #fbeed5;
  border-radius: 50%;
  translate: -50% -50%;
  pointer-events: none;
}

.key-pointer small { position: absolute; top: 24px; left: 50%; translate: -50%; white-space: nowrap; }

.no-gpu { position: fixed; top: 50%; width: 100%; text-align: center; }

/* The heading lets the pointer through, since the chain can pass behind it. */
main > header {
  position: fixed;
  top: clamp(12px, 3.5vh, 36px);
  left: clamp(14px, 2.4vw, 40px);
  width: clamp(190px, 21vw, 330px);
  font-size: clamp(11px, 1.05vw, 16px);
  color: #a9b8d0;
  pointer-events: none;
  user-select: none;
}

h1 { margin: 0; font-size: 1.75em; font-weight: 500; line-height: 1.1; color: #fbeed5; }
header p { margin: 0.6em 0; line-height: 1.35; }
.hint { min-height: 2.7em; }
.words { display: grid; }
.words > span, .words::after { grid-area: 1 / 1; }
.words::after { content: attr(data-longest); visibility: hidden; }
.figures, .counts { font-variant-numeric: tabular-nums; }

.jar { color: #8fd6f0; }
.flight { color: #ffc861; }
.floor { color: #e79bd0; }

.tally { display: flex; height: 4px; overflow: hidden; border-radius: 2px; }
.tally span { background: currentColor; }

.counts { display: flex; margin: 0.5em 0 0; }
.counts div { flex: 1; display: flex; flex-direction: column-reverse; }
.counts .flight { text-align: center; }
.counts .floor { text-align: right; }
.counts dd { margin: 0; font-size: 1.35em; line-height: 1.2; }
.counts dt { font-size: 0.87em; font-weight: 400; color: #a9b8d0; }

.controls {
  position: fixed;
  inset: auto 0 clamp(6px, 2.2vh, 24px);
  display: flex;
  flex-wrap: wrap;
  align-items: center;
  justify-content: center;
  gap: 6px;
  width: fit-content;
  margin: 0 auto;
  padding: 0 8px;
  user-select: none;
}

.controls > label { display: flex; align-items: center; gap: 10px; margin: 0 10px; white-space: nowrap; }
.controls > label input { width: clamp(70px, 10vw, 150px); }
.controls > button:not(.primary, .ghost) { background: #ffffff14; }
.controls > button[aria-pressed="true"] { color: #ffc861; }

@media (max-aspect-ratio: 4/5) {
  main > header { right: clamp(14px, 2.4vw, 40px); width: auto; font-size: 14px; }

  /* The magnifying glass hangs beside these. */
  .figures { width: 66%; }
}

/* In a short window, it hangs beside these too. */
@media (max-aspect-ratio: 4/5) and (max-height: 700px) {
  .tally, .counts { width: 66%; }
}

/* On a small phone that's on its side, the heading fits to the left of the stand. */
@media (min-aspect-ratio: 3/2) and (max-width: 820px) {
  main > header { width: 150px; }
  h1 { font-size: 1.45em; }
}

/* On a larger one, this lets the controls share one row. */
@media (max-height: 420px) {
  .controls { padding: 0 2px; }
  .controls > label { gap: 6px; margin: 0 2px; }
}

/* These five share a row on a phone. */
@media (max-width: 480px) {
  .controls > .ghost { gap: 4px; padding-inline: 5px; }
}
