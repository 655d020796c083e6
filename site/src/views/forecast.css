.arrow, .movers { fill: var(--team); pointer-events: none; filter: drop-shadow(0 1px 1.5px #2b223380); }
.shaft { fill: none; stroke: var(--team); stroke-linecap: round; }
.movers circle { fill: white; stroke: var(--team); stroke-width: 4; }
text { fill: var(--ink); font-size: 20px; font-weight: 800; text-anchor: middle; }
