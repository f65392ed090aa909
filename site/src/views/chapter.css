.opening::first-letter {
  float: left;
  padding: 0.1em 0.12em 0 0;
  color: var(--oxblood);
  font-size: 3em;
  line-height: 0.8;
}

.brief, .note {
  margin: 0;
  padding: 0.6rem 0.9rem;
  background: #fffaf0;
  border-left: 3px solid var(--oxblood);
  box-shadow: 0 1px 3px #0002;
  line-height: 1.4;
}

.note em, .rulings strong { color: var(--oxblood); }

h3 { margin: 0; font-size: 1.05rem; }
h3 span { color: var(--oxblood); font-style: italic; font-weight: normal; }

.offers { display: grid; gap: 0.45rem; }

.outcome { display: grid; gap: 0.8rem; outline: none; animation: ink-in 0.6s; }

.closure { margin: 0; color: var(--oxblood); font-size: 1.1rem; font-weight: bold; text-align: center; }
