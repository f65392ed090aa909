/* It takes room of its own, so whatever scrolls under it can be scrolled out again. */
.unsaved {
  position: sticky;
  top: 0;
  z-index: 1;
  margin: 0;
  padding: 0.3rem 0.6rem;
  color: var(--ink);
  background: var(--gold);
  border-bottom: 1px solid var(--ink);
  font-size: 0.95rem;
  line-height: 1.3;
  text-align: center;
}

:global(dialog) .unsaved { position: static; margin-bottom: 0.6rem; }

.notice.damage { color: var(--gold); font-weight: bold; }
