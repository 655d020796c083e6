.shadow { fill: var(--ink); opacity: 0.18; }
.shirt { fill: var(--team); }
.shirt, .head { stroke: var(--ink); stroke-width: 1.4; stroke-linejoin: round; }
.eyes { stroke: #17111c; stroke-width: 2; stroke-linecap: round; }
.heart { fill: #fff; }

.tether {
  stroke: #b3123f;
  stroke-width: 2.5;
  stroke-dasharray: 0.1 5;
  stroke-linecap: round;
}

.halo { fill: transparent; transition: fill 0.15s; }
.spotlit .halo { fill: #fffbe0; stroke: var(--gold); stroke-width: 3; }

.cheering .figure { animation: jump 0.26s ease-out 20 alternate; }

@keyframes jump {
  to { translate: 0 -11px; }
}
