.offer {
  display: grid;
  grid-template-columns: minmax(0, 1fr) 3.2rem 4.4rem;
  align-items: center;
  gap: 0.6rem;
  padding: 0.4rem 0.5rem 0.4rem 0.8rem;
  background: #fffaf0;
  border: 1px solid #cdbf9f;
  border-radius: 4px;
  text-align: start;
  line-height: 1.2;
  transition: border-color 0.15s, box-shadow 0.15s;
}

.offer:hover, .offer:focus-visible {
  background: #fff;
  border-color: var(--oxblood);
  box-shadow: inset 3px 0 var(--oxblood), 0 2px 6px #0002;
}

.words, .leaves { display: grid; gap: 0.1rem; }
.meaning { color: var(--faint-ink); font-size: 0.88rem; }
.hint { color: #22335f; font-size: 0.88rem; font-style: italic; }
.hopeful { color: #17613a; font-weight: bold; }

svg { width: 100%; height: auto; padding: 2px; background: #223735; border-radius: 3px; }
.lost { fill: #ffffff1a; }

.leaves { color: var(--faint-ink); font-size: 0.85rem; text-align: center; white-space: nowrap; }
.leaves b { color: var(--oxblood); font-size: 1.5rem; }
.leaves small { font-size: 0.8rem; }

@media (max-width: 36rem) {
  .offer { grid-template-columns: minmax(0, 1fr) 4.2rem; gap: 0.1rem 0.4rem; }
  .words { grid-row: span 2; }
  svg { justify-self: center; width: 3.2rem; }
  .leaves b { font-size: 1.2rem; }
}
