.letter {
  display: grid;
  gap: 0.4rem;
  margin: 0.8rem 0.3rem 0.4rem;
  padding: 0.9rem 1.2rem 1rem;
  color: #22335f;
  background: #e6eef5;
  box-shadow: 0 2px 6px #0004;
  rotate: -0.6deg;
}

h3 { margin: 0; font-size: 0.75rem; letter-spacing: 0.18em; text-transform: uppercase; }
p { margin: 0; font-size: 1.05rem; font-style: italic; line-height: 1.4; }
