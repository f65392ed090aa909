.entries {
  --love: #c2343f;
  --money: #b9830f;
  --revenge: #5b43a5;
  --fear: #1d7f6b;

  display: grid;
  grid-template-columns: repeat(auto-fill, minmax(min(100%, 21rem), 1fr));
  gap: 0.8rem;
}

article {
  display: grid;
  grid-template-columns: 4.2rem 1fr;
  align-content: start;
  gap: 0.5rem 0.8rem;
  padding: 0.8rem;
  background: #fffaf0;
  box-shadow: 0 1px 3px #0003;
}

h3, p, li { margin: 0; }
h3 { font-size: 1.1rem; }
article p, li { font-size: 0.95rem; line-height: 1.3; }

.rulings {
  display: grid;
  gap: 0.25rem;
  margin-top: 0.7rem;
  padding: 0.6rem 0.9rem;
  background: #fffaf0;
  border-left: 3px solid var(--oxblood);
  box-shadow: 0 1px 3px #0003;
  line-height: 1.3;
}

.rulings strong, h3 small { color: var(--oxblood); }
h3 small { font-style: italic; font-weight: normal; white-space: nowrap; }

.traits { display: flex; flex-wrap: wrap; gap: 0.25rem; margin-top: 0.35rem; }
.badge { color: var(--ink); background: #ebe0c6; }
.large-suit { display: grid; place-items: center; font-size: 3rem; }

ul { grid-column: 1 / -1; display: grid; gap: 0.2rem; margin: 0; padding: 0; list-style: none; }
li { display: flex; gap: 0.45rem; color: var(--faint-ink); }
li :global(svg) { margin-top: 0.15em; }
