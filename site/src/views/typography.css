hgroup { display: grid; gap: 0; text-align: center; }

.kicker {
  margin: 0;
  color: var(--oxblood);
  font-size: 0.75rem;
  letter-spacing: 0.18em;
  text-transform: uppercase;
}

h2 { margin: 0; font-size: 1.5rem; font-style: italic; font-weight: normal; line-height: 1.2; outline: none; }
button { padding-inline: 1.2rem; font-size: 1.05rem; }
