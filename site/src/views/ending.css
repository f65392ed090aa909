.argument { margin: 0; padding: 0; list-style: none; }

li, .herring {
  display: grid;
  grid-template-columns: 2.6rem minmax(0, 1fr) auto;
  align-items: baseline;
  gap: 0.6rem;
  margin: 0 -0.5rem;
  padding: 0.45rem 0.5rem;
  line-height: 1.35;
}

li { border-bottom: 1px dotted #b9ab8b; }
li:hover, li:focus { background: #fffaf0; box-shadow: inset 3px 0 var(--oxblood); }
li p { margin: 0; }
em { color: var(--oxblood); }

.herring { padding-block: 0.05rem; color: var(--faint-ink); font-style: italic; }
.herring .chapter { font-style: normal; }
.chapter, .left { color: var(--faint-ink); font-size: 0.85rem; white-space: nowrap; }
.left b { color: var(--oxblood); font-size: 1.2rem; }

.accusation {
  display: grid;
  gap: 0.5rem;
  margin-block: 0.4rem;
  padding: 1rem 1.2rem;
  background: #fffaf0;
  border: 4px double var(--oxblood);
}

h3 { margin: 0; color: var(--oxblood); font-size: 1.4rem; line-height: 1.2; text-align: center; }

.tip { margin: 0; color: var(--faint-ink); font-size: 0.85rem; text-align: end; }

@media (max-width: 56rem) {
  .tip { display: none; }
}

@media (max-width: 36rem) {
  li { grid-template-columns: 1fr auto; gap: 0; }
  li p { grid-area: 2 / 1 / auto / -1; }
}
