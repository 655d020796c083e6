.votes { position: relative; display: flex; align-items: center; gap: 6px; }
.votes b { font-size: 1.05rem; }
.votes small { display: flex; align-items: center; gap: 1px; color: var(--aside); font-size: 0.75rem; }
.votes :global(svg) { width: 11px; height: 11px; fill: currentColor; }
.spotlit { --row-background: #fff0c2; }
