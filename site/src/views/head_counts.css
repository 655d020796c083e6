.head-counts {
  position: sticky;
  top: 0;
  z-index: 3;
  display: none;
  grid-auto-columns: minmax(0, 1fr);
  grid-auto-flow: column;
  gap: 3px;
  margin: 0 -8px;
  padding: 4px 0;
  background: var(--paper);
  list-style: none;
}

li {
  --card-edge: 2px;
  display: grid;
  grid-template-rows: auto auto 1.4rem;
  place-items: center;
  margin: 0;
  padding-block: 4px 2px;
  font-size: min(0.8rem, 2.9vw);
  line-height: 1.15;
  text-align: center;
}

.portrait { width: 23px; height: 23px; }
b { font-size: 1.15rem; font-weight: 800; }
small { color: inherit; font-size: inherit; line-height: 0.95; }

/* This is the width at which the papers move from beside the gym to below it. */
@media (max-width: 1000px) {
  .head-counts { display: grid; }
}
