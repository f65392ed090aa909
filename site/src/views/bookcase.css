section { display: grid; gap: 0.5rem; }
section + section { padding-top: 1rem; border-top: 1px solid #cdbf9f; }
h3, .total { margin: 0; }
h3 { color: var(--oxblood); font-size: 1.15rem; }

.books {
  --shelf-height: 15rem;

  display: flex;
  flex-wrap: wrap;
  column-gap: 2px;
  min-height: var(--shelf-height);
  margin: 0;
  padding: 0 0.8rem;
  list-style: none;
  background: linear-gradient(#24160c, #3b2616 calc(100% - 0.7rem), #8a5d36 0) 0 0 / 100% var(--shelf-height);
  border-inline: 0.5rem solid #7a5230;
}

.books li { display: grid; align-items: end; height: var(--shelf-height); margin: 0; padding-bottom: 0.7rem; }

.spine {
  display: grid;
  grid-template-rows: auto minmax(0, 1fr) auto;
  place-items: center;
  width: calc(1.7rem + var(--chapters) * 0.18rem);
  height: calc(11rem + var(--chapters) * 0.33rem);
  padding-block: 0.4rem 0.2rem;
  color: #fff6e0;
  background: linear-gradient(90deg, #0005, #fff2 30%, #0000 60%, #0005), var(--cloth);
  border-radius: 3px 3px 0 0;
  font-size: 0.8rem;
  text-decoration: none;
  transition: translate 0.15s;
}

.spine:hover, .spine:focus-visible { translate: 0 -0.4rem; }
.gilt { color: #ffe08a; border-block: 0.4rem double var(--gold); font-weight: bold; }
.title { writing-mode: vertical-rl; line-height: 1; text-align: center; }
small { color: inherit; font-size: 0.7rem; white-space: nowrap; }

.cloth-heron { --cloth: #58396f; }
.cloth-coot { --cloth: #8f2b24; }
.cloth-teal { --cloth: #1b5254; }
.cloth-bittern { --cloth: #6f5014; }
.cloth-plover { --cloth: #8c3558; }
.cloth-snipe { --cloth: #2b5484; }

.trophies { display: grid; gap: 0.4rem; margin: 0.6rem 0 0; text-align: center; }
.trophies figcaption { margin: 0; color: inherit; font-size: 0.95rem; }
.trophies div { display: grid; grid-template-columns: repeat(6, minmax(0, 3.6rem)); justify-content: center; gap: 0.4rem; }
.trophies svg { width: 100%; opacity: 0.3; filter: grayscale(1); }
.trophies .won { opacity: 1; filter: drop-shadow(0 0 5px #e3b030); }
