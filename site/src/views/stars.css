span { display: inline-flex; }
.star { width: 1em; height: 1em; fill: #2b22331f; stroke: none; }
.earned { fill: var(--gold); stroke: #a86a00; stroke-width: 1.5; }
