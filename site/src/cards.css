/* The shelf lies along the floor, and doesn't dim the room, so that the arch can be watched over it. */
.shelf {
  --edge: clamp(14px, 2.4vw, 40px);
  box-sizing: border-box;
  width: 100%;
  max-width: none;
  max-height: 100dvh;
  padding: 0;
  scroll-padding-top: 64px;
  border: 0;
  border-top: 1px solid #f2b04e59;
  border-radius: 0;
  background: linear-gradient(#111a2e, #090d18);
  box-shadow: 0 -12px 40px #0008;
  color: #a9b8d0;
}

.shelf::backdrop { background: none; backdrop-filter: none; }

/* In a window so short that the shelf scrolls, this keeps the offer in sight. */
.shelf-top {
  position: sticky;
  top: 0;
  z-index: 1;
  display: flex;
  align-items: center;
  gap: 4px 14px;
  padding: 8px var(--edge) 4px;
  background: #111a2e;
}

#close-shelf { order: 1; }
.shelf-top p { flex: 1; margin: 0; font-size: 13px; line-height: 1.3; }
h2, h3 { margin: 0; font-family: var(--font-heading); font-weight: 500; color: #fbeed5; }
h2 { font-size: 22px; }
h3 { flex: 1; font-size: 17px; }

.offer { display: flex; align-items: center; gap: 12px; max-width: 50%; }
.offer:not(.made) { position: absolute; }
.offer strong { font-weight: 500; color: #fbeed5; }
.offer small { display: block; font-size: 12.5px; line-height: 1.2; color: #ffb199; }
.offer button { flex: none; background: #f2b04e24; color: #ffc861; }
.offer button:hover { background: #f2b04e3d; }

.unsaved { margin: 0; padding: 0 var(--edge) 6px; font-size: 13px; color: #ffb199; }

.no-cards {
  max-width: 28em;
  margin: 0 auto;
  padding: 28px var(--edge) 48px;
  font-size: 16px;
  text-align: center;
}

.pours {
  display: flex;
  gap: 12px;
  margin: 0;
  padding: 4px var(--edge) 14px;
  overflow-x: auto;
  overscroll-behavior-x: contain;
  scroll-padding: 0 var(--edge);
  scrollbar-color: #3a4866 transparent;
  list-style: none;
}

.pour {
  flex: 0 0 min(276px, 78vw);
  display: flex;
  flex-direction: column;
  min-width: 0;
  margin: 0;
  overflow: hidden;
  border: 1px solid #ffffff1c;
  border-radius: 12px;
  background: #141e33;
}

.pour:focus-visible { outline-offset: -2px; }
.pour.starred { border-color: #f2b04e8c; }
.pour.compared { border-style: dashed; border-color: #c9d6e8; }
.pour-top { display: flex; align-items: center; padding: 4px 4px 4px 12px; }
.starred .star { color: #ffc861; background: none; }
.starred .star :global(svg) { fill: currentColor; }

canvas { display: block; width: 100%; background: radial-gradient(at 50% 20%, #1d3149, #0b1220 85%); }

dl { display: flex; flex-wrap: wrap; justify-content: space-between; gap: 0 6px; margin: 8px 12px 0; }
dl div { display: flex; flex-direction: column-reverse; }
dl div:first-child dd { color: #ffc861; }
dt { font-size: 12px; font-weight: 400; color: inherit; }
dd { margin: 0; font-size: 20px; line-height: 1.2; white-space: nowrap; color: #fbeed5; }
dd small { font-size: 12px; color: inherit; }

.setup { display: flex; flex-wrap: wrap; gap: 0 8px; margin: 6px 12px 8px; font-size: 12.5px; }
.setup span:first-child { width: 100%; }
.setup em { color: #e79bd0; }

.uses { display: flex; gap: 6px; margin: auto 8px 8px; }
.uses button { flex: auto; gap: 5px; padding-inline: 6px; font-size: 13px; background: #ffffff12; }
.uses button:hover { background: #ffffff24; }
.uses button[aria-pressed="true"] { background: #c9d6e8; color: #0a0f1c; }

/* On a phone that's upright, the offer has a row of its own. */
@media (max-width: 560px) {
  .shelf-top { flex-wrap: wrap; }
  .offer { order: 2; width: 100%; max-width: none; padding-bottom: 4px; }
}

/* On a phone that's on its side, the picture makes room for the buttons. */
@media (max-height: 420px) {
  canvas { height: 64px; object-fit: contain; }
}
