@import "stet/look";

@palette { color: #9c2f27; gray: warm }

:root {
  --font-sans: "Iowan Old Style", "Palatino Linotype", Palatino, Georgia, "Liberation Serif", serif;
  --font-heading: var(--font-sans);
  --font-size: 1.0625rem;
  --radius: 4px;

  --night: #10201f;
  --paper: #f7efdc;
  --ink: #2a2320;
  --faint-ink: #67594a;
  --oxblood: #9c2f27;
  --gold: #ecc765;
  --chalk: #eef0e4;
  --faint-chalk: #b4c3ba;

  --spread-height: clamp(32rem, min(100dvh - 4.7rem, 60vw), 50rem);
}

/* Beside the board, the whole spread is scaled so that a chapter fits the window. */
@media (width > 56rem) {
  html { font-size: clamp(0.82rem, min(1.93vh, 1.3vw), 1.3rem); }
}

html, body { background: var(--night); }

/* What's scrolled into view stops short of the warning, which stays at the top of the window. */
html:has(.unsaved) { --warning-height: 1.9rem; scroll-padding-top: 5rem; }

.prose { margin: 0; font-size: 1.05rem; line-height: 1.42; }

.notice { margin: 0; padding: 0 1rem 0.6rem; color: var(--chalk); text-align: center; }
.notice a { color: var(--gold); outline-color: var(--gold); }

.page-foot {
  display: flex;
  flex-wrap: wrap;
  justify-content: end;
  gap: 0.5rem;
  margin-top: auto;
  padding-top: 0.3rem;
}

.page-foot :is(button, .button):not(.primary) { color: var(--ink); background: #e9ddc0; }
.page-foot button.ghost.ghost { background: none; }
.page-foot :is(button, .button):not(.primary):is(:hover, [aria-pressed="true"]) { background: #dccda8; }

@keyframes ink-in { from { opacity: 0; } }

/* Drawings */

.plate {
  display: block;
  width: 100%;
  height: auto;
  overflow: hidden;
  border: 2px solid var(--ink);
  border-radius: 2px;
}

.inked {
  fill: none;
  stroke: var(--ink);
  stroke-width: 1.5;
  stroke-linecap: round;
  stroke-linejoin: round;
}

.pearls { stroke: #fffdf6; stroke-width: 4; stroke-dasharray: 0 4.6; }
.smoke { stroke: #8b9597; }
.definitions { position: absolute; width: 0; height: 0; }

.method-sign {
  fill: none;
  stroke: currentColor;
  stroke-width: 2.2;
  stroke-linecap: round;
  stroke-linejoin: round;
}

.suit-icon { flex: none; width: 1em; height: 1em; }
.suit-love { fill: var(--love, #f58f94); }
.suit-money { fill: var(--money, #f0cb62); }
.suit-revenge { fill: var(--revenge, #c3aef5); }
.suit-fear { fill: var(--fear, #7fd6c2); }

@media (forced-colors: active) {
  .suit { fill: CanvasText; }
}

@media (prefers-reduced-motion: reduce) {
  *, ::before, ::after { animation: none !important; transition: none !important; }
}
