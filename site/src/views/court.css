.markings { --paint: #fffaf0; }

.markings path {
  fill: none;
  stroke: var(--paint);
  stroke-width: 3;
  opacity: 0.7;
}

.markings circle {
  fill: #f8e5c2;
  stroke: var(--paint);
  stroke-width: 4;
}

.markings text {
  fill: #8a5a22;
  font-weight: 800;
  text-anchor: middle;
}

.caption { font-size: 12px; letter-spacing: 0.06em; }
.minimum { font-size: 46px; }

.mat > circle {
  fill: var(--team);
  fill-opacity: 0.24;
  stroke: var(--team);
  stroke-width: 4;
  transition: r 1s, fill 0.4s, stroke 0.4s, fill-opacity 0.4s;
}

.mat.shut > circle {
  fill: var(--faded-ink);
  fill-opacity: 0.12;
  stroke: #b39a73;
  stroke-dasharray: 10 10;
}

.mat.away > circle { fill-opacity: 0; stroke-dasharray: 10 10; }

.cone { fill: #ff7a29; stroke: var(--ink); stroke-width: 1.5; stroke-linejoin: round; }
.bleachers { fill: var(--slate); }
.bench { fill: var(--steel); }
