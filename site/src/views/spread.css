.spread {
  display: grid;
  grid-template-columns: minmax(0, 1.08fr) minmax(0, 1fr);
  align-items: start;
  gap: 1.5rem;
  max-width: 84rem;
  margin: 0 auto;
  padding: 0 1.5rem 1.25rem;
}

.book { display: flex; flex-direction: column; min-height: var(--spread-height); }

.leaf {
  flex: 1;
  display: flex;
  flex-direction: column;
  gap: 0.7rem;
  padding: 1rem 1.5rem 1.1rem;
  color: var(--ink);
  background: linear-gradient(90deg, #0000001c, #0000 1.2rem), var(--paper);
  border-radius: 0 4px 4px 4px;
  box-shadow: 3px 3px 0 #d9cdb0, 6px 6px 0 #b9ab8b, 0 1rem 2rem #0007;
}

.easel { position: sticky; top: calc(1rem + var(--warning-height, 0rem)); display: grid; height: var(--spread-height); }

@media (max-width: 56rem) {
  .spread { grid-template-columns: minmax(0, 1fr); max-width: 42rem; padding-inline: 0.6rem; }
  .book { min-height: 0; }
  .leaf { padding: 0.8rem 0.9rem 1rem; }
  .easel { position: static; height: auto; }
}
