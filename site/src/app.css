#top { min-height: 100dvh; background: radial-gradient(90% 70% at 50% 0, #21403c, var(--night)); }

.masthead {
  display: flex;
  flex-wrap: wrap;
  align-items: center;
  justify-content: space-between;
  gap: 0.2rem 1rem;
  max-width: 84rem;
  min-height: 3.4rem;
  margin: 0 auto;
  padding: 0.4rem 1.5rem;
}

h1 { margin: 0; color: var(--gold); font-size: 1.55rem; font-style: italic; font-weight: normal; }

.commission {
  margin: 0 auto 0 0;
  padding: 0.1rem 0.7rem;
  color: var(--chalk);
  border: 1px solid #ecc76580;
  border-radius: 2px;
}

.tools { display: flex; gap: 0.2rem; }
.tools > * { color: var(--chalk); }
.tools > :hover { background: #ffffff1f; }
.tools > :focus-visible { outline-color: var(--gold); }

#top:has(:global(.notice), :global(.unsaved)) { --spread-height: clamp(32rem, min(100dvh - 6.9rem, 60vw), 50rem); }

@media (max-width: 56rem) {
  .masthead:has(.commission) { justify-content: center; }
  .commission { margin: 0; }
}

@media (max-width: 36rem) {
  .masthead { justify-content: center; padding-inline: 0.6rem; }
  .tools { flex-wrap: wrap; justify-content: center; gap: 0; }
  .tools > * { gap: 0.25rem; padding-inline: 0.35rem; font-size: 0.9rem; }
}
