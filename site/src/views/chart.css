.chart { overflow-x: auto; }
svg { display: block; width: 100%; max-width: none; }
text { fill: var(--ink); font-size: 12px; text-anchor: middle; }

.band, .tab { fill: none; }
.heading text { fill: #6f6252; }
.ruling .band { fill: #f7efe0; }
.ruling .tab { fill: var(--wall); }
.ruling text { fill: white; font-weight: 700; }

.threads { fill: none; }
.threads path { stroke: var(--team); opacity: 0.9; transition: opacity 0.15s; }
.threads:hover path { opacity: 0.55; }
.threads path:hover { opacity: 1; filter: drop-shadow(0 0 1px var(--ink)); stroke-width: 5; }

/* The threads are drawn from left to right, in the order that things happened. */
.threads { animation: unroll 1.4s ease-out; }

@keyframes unroll {
  from { clip-path: inset(-10px 100% -10px 0); }
  to { clip-path: inset(-10px 0 -10px 0); }
}

.lane { pointer-events: none; }
.name { font-size: 13px; font-weight: 700; text-anchor: end; }
.stop { fill: var(--ink); }

.heads {
  paint-order: stroke;
  stroke: var(--paper);
  stroke-width: 4px;
  stroke-linejoin: round;
  font-size: 13px;
  font-weight: 800;
}
