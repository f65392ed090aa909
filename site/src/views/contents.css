nav { display: flex; gap: 3px; }

button {
  flex: 1;
  display: grid;
  justify-items: center;
  align-content: center;
  gap: 0;
  min-width: 0;
  min-height: 2.6rem;
  padding: 0.2rem 0;
  color: var(--ink);
  background: #c9bb9a;
  border-radius: 6px 6px 0 0;
  line-height: 1.1;
  white-space: nowrap;
}

button:hover { background: #e2d6b9; }
button[aria-current] { color: var(--oxblood); background: var(--paper); }
button:disabled { color: var(--faint-chalk); background: #ffffff12; opacity: 1; }
button:focus-visible { outline: 2px solid var(--oxblood); outline-offset: -4px; }

small { color: inherit; font-size: 0.72rem; }
span { display: grid; place-items: center; height: 1.1rem; }

@media (max-width: 36rem) {
  nav { gap: 2px; }
  small { font-size: 0.66rem; }
}
