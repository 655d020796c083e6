.chart { display: flex; overflow-x: auto; }
svg { flex: none; max-width: none; }
text { fill: var(--ink); font-size: 12px; text-anchor: middle; }

/* The names stay in view while the rest of the chart scrolls. chart.stet gives them their width. */
.names { position: sticky; left: 0; z-index: 1; flex: none; background: var(--paper); }

.names p {
  position: absolute;
  right: 4px;
  display: flex;
  align-items: center;
  gap: 5px;
  margin: 0;
  translate: 0 -50%;
  font-size: 13px;
  font-weight: 700;
}

.portrait { width: 26px; height: 26px; }

.band, .tab { fill: none; }
.heading text { fill: var(--faded-ink); }
.ruling .band { fill: var(--cream); }
.ruling .tab { fill: var(--wall); }
.ruling text { fill: white; font-weight: 700; }

.threads { fill: none; }
.threads path { stroke: var(--team); opacity: 0.9; transition: opacity 0.15s; }
.threads:is(:hover, :has(.followed)) path { opacity: 0.55; }
.threads path:is(:hover, .followed) { opacity: 1; filter: drop-shadow(0 0 1px var(--ink)); stroke-width: 5; }

/* The threads are drawn from left to right, in the order that things happened. */
.threads { animation: unroll 1.4s ease-out; }

@keyframes unroll {
  from { clip-path: inset(-10px 100% -10px 0); }
  to { clip-path: inset(-10px 0 -10px 0); }
}

.lane { pointer-events: none; }
.away text { fill: var(--faded-ink); font-size: 11px; }
.stop { fill: var(--ink); }

.heads {
  paint-order: stroke;
  stroke: var(--paper);
  stroke-width: 4px;
  stroke-linejoin: round;
  font-size: 13px;
  font-weight: 800;
}
