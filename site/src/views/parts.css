hgroup { display: grid; gap: 0; text-align: center; }

.kicker {
  margin: 0;
  color: var(--oxblood);
  font-size: 0.75rem;
  letter-spacing: 0.18em;
  text-transform: uppercase;
}

h2 { margin: 0; font-size: 1.5rem; font-style: italic; font-weight: normal; line-height: 1.2; outline: none; }
.primary { padding-inline: 1.2rem; font-size: 1.05rem; }

.folder {
  width: min(54rem, 100vw - 1rem);
  max-width: none;
  max-height: calc(100dvh - 3rem);
  margin-top: 1.5rem;
  padding: clamp(0.8rem, 3vw, 1.5rem);
  color: var(--ink);
  background: var(--paper);
}

.folder::backdrop { background: #081110b8; }
header { display: flex; align-items: center; justify-content: space-between; }
