.board {
  display: grid;
  grid-template-rows: auto minmax(0, 1fr) auto auto;
  gap: 0.5rem;
  padding: 0.9rem 1.1rem;
  color: var(--chalk);
  background: radial-gradient(120% 90% at 30% 10%, #2b4440, #1a2c2b);
  border: 0.6rem solid #7a5230;
  border-radius: 6px;
  box-shadow: inset 0 0 2.5rem #0007, 0 0 0 2px #4b3019, 0 1rem 2rem #0007;
}

header {
  display: flex;
  align-items: center;
  justify-content: center;
  gap: 0.8rem;
}

.count {
  color: var(--gold);
  font-size: 3.2rem;
  line-height: 1;
  animation: arrive 0.5s ease-out;
}

h2 { margin: 0; color: inherit; font-size: 1.2rem; font-weight: normal; }
.tally { margin: 0; color: var(--faint-chalk); font-size: 0.95rem; }

.grid { width: 100%; height: 100%; }
.rule { fill: none; stroke: var(--chalk); stroke-opacity: 0.2; stroke-width: 1.5; stroke-linecap: round; }

.heading { transition: opacity 0.6s 0.4s, filter 0.6s 0.4s; }
.heading text { fill: var(--chalk); font-size: 14.5px; text-anchor: middle; }
.out { opacity: 0.35; filter: grayscale(1); }
.out text, li.out { text-decoration: line-through; }

.target { fill: transparent; }
.mark:hover .target { fill: #ffffff26; }

.mark :global(.suit) { transition: scale 0.25s, opacity 0.25s, fill 0.25s; }
.standing :global(.suit) { scale: 1.08; }
.threatened :global(.suit) { scale: 0.7; opacity: 0.28; }
.gone :global(.suit) { scale: 0.4; opacity: 0.14; fill: var(--chalk); }
.struck :global(.suit) { scale: 0.7; opacity: 0.2; transition-delay: var(--delay); }

.stroke, .red-string > * {
  fill: none;
  stroke-dasharray: 1 2;
  stroke-linecap: round;
}

.stroke { stroke: var(--chalk); stroke-opacity: 0.45; stroke-width: 1.6; animation: draw 0.2s var(--delay) backwards; }
.red-string { pointer-events: none; }
.red-string > * { stroke: #ff5b4a; stroke-width: 2.5; animation: draw 0.8s 0.5s backwards; }
.red-string .pin { fill: var(--gold); stroke: none; }

.legend {
  display: flex;
  justify-content: center;
  gap: 1.2rem;
  margin: 0;
  padding: 0;
  list-style: none;
}

.legend li { display: flex; align-items: center; gap: 0.3rem; margin: 0; }

@keyframes draw { from { stroke-dashoffset: 1.1; } }
@keyframes arrive { from { opacity: 0; scale: 1.4; } }

@media (max-width: 36rem) {
  .board { padding: 0.6rem 0.3rem; border-width: 0.35rem; }
  .heading text { font-size: 16.5px; letter-spacing: -0.04em; }
  .legend { gap: 0.8rem; font-size: 0.95rem; }
}

/* A high-contrast theme replaces the board's background, but not the colors of what's drawn on it.
   Nothing is faded here: a suit that's out is hollow, and a name has a line through it. */
@media (forced-colors: active) {
  .heading text { fill: CanvasText; }
  .rule, .stroke { stroke: CanvasText; stroke-opacity: 1; }
  .rule { stroke-width: 1; }
  .out { opacity: 1; }
  .mark:not(.standing) :global(.suit) { opacity: 1; fill: Canvas; stroke: CanvasText; stroke-width: 1.5; }
  .mark.gone :global(.suit) { stroke-width: 2.5; }
  .mark:hover .target { fill: transparent; stroke: Highlight; }
  .red-string > * { stroke: Highlight; }
  .red-string .pin { fill: Highlight; }
}
