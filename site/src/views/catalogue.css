ul {
  display: grid;
  grid-template-columns: repeat(auto-fill, minmax(min(100%, 15rem), 1fr));
  gap: 0.8rem;
  padding: 0;
  list-style: none;
}

li { display: grid; margin: 0; }

.cover {
  --love: #c2343f;
  --revenge: #5b43a5;
  --fear: #1d7f6b;

  position: relative;
  display: flex;
  flex-direction: column;
  align-items: center;
  gap: 0.15rem;
  padding: 0.75rem 0.9rem 0.8rem 1.6rem;
  color: #fff6e0;
  background: linear-gradient(90deg, #0006, #fff2 0.45rem, #0004 0.8rem, #0000 1rem), var(--cloth);
  border-radius: 3px 7px 7px 3px;
  box-shadow: 2px 2px 0 #d9cdb0, 3px 3px 0 #b9ab8b, 0 3px 8px #0004;
  line-height: 1.2;
  text-align: center;
  text-decoration: none;
  text-wrap: balance;
  transition: translate 0.15s;
}

/* The frame that's stamped on the cloth. */
.cover::before {
  content: "";
  position: absolute;
  inset: 0.35rem 0.35rem 0.35rem 1.1rem;
  border: 1px solid #fff6e040;
  border-radius: 3px;
}

.cover:hover, .cover:focus-visible { translate: 0 -0.2rem; }
.won::before { border: 4px double var(--gold); }
.won h3 { color: #ffe08a; }

/* A ribbon marks the one that's open. */
[aria-current]::after {
  content: "";
  position: absolute;
  inset: -0.2rem 0.9rem auto auto;
  width: 0.9rem;
  height: 1.9rem;
  background: var(--gold);
  clip-path: polygon(0 0, 100% 0, 100% 100%, 50% 75%, 0 100%);
}

.original { --cloth: #2a2320; }
.first { --cloth: #1b5254; }
.second { --cloth: #58396f; }
.third { --cloth: #2b5484; }
.fourth { --cloth: #833253; }
.fifth { --cloth: #862a23; }
.sixth { --cloth: #2f5a34; }
.seventh { --cloth: #664a13; }
.eighth { --cloth: #3b3f73; }

.number { color: #f5dc97; font-size: 0.7rem; letter-spacing: 0.16em; text-transform: uppercase; }
h3 { margin: 0; color: inherit; font-size: 1.2rem; font-style: italic; font-weight: normal; line-height: 1.15; }

.emblems { display: flex; gap: 0.4rem; margin-block: 0.15rem; color: var(--ink); }
.emblems svg { width: 2.9rem; height: 2.9rem; }
.medal { fill: #efe3c4; stroke: #c9a24a; stroke-width: 4; }
.cross { stroke: #e0402f; stroke-width: 6; stroke-linecap: round; }

.without { margin-block: auto; font-size: 0.92rem; }
.length { font-size: 0.85rem; opacity: 0.88; }

.progress {
  display: flex;
  align-items: center;
  gap: 0.25rem;
  margin-top: 0.2rem;
  padding: 0.1rem 0.7rem;
  background: #0000003d;
  border-radius: 1rem;
  font-size: 0.85rem;
}

.begun .progress { color: var(--ink); background: var(--paper); }
.won .progress { color: var(--ink); background: var(--gold); font-weight: bold; }
