ol { display: grid; gap: 0.35rem; margin: 0; padding: 0; list-style: none; }
li { display: grid; grid-template-columns: min(11.5rem, 42%) 1fr; align-items: center; gap: 0.6rem; margin: 0; line-height: 1.15; }

.bar { display: flex; gap: 2px; }
.share { flex-basis: 0; padding-block: 0.25rem; background: #e6dabd; font-size: 0.9rem; text-align: center; }
.share:first-child { background: #c9bb9a; }

.chosen { color: var(--oxblood); font-weight: bold; }
.chosen .share { color: var(--paper); background: var(--oxblood); }
