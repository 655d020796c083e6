@import "stet/look";

@palette { color: #d6237e; gray: warm }

:root {
  --ink: #2b2233;
  --faded-ink: #6f6252;
  --aside: #8c5a68; /* Small print about a student's company. */
  --wall: #232a4d;
  --slate: #39426b; /* The bleachers, and a corner that's shut. */
  --steel: #8f9abf; /* The benches, and whatever belongs to no team. */
  --cream: #f7efe0;
  --paper: #fffdf8;
  --paper-shadow: 0 1px 3px #2b223326;
  --gold: #ffc83d;
  --hover: #fff3cf;
  --radius: 10px;
  --font-heading: Rockwell, "Rockwell Nova", "Roboto Slab", "DejaVu Serif", Georgia, serif;
}

html, body, .light { background: var(--cream); }
h1, h2 { font-family: var(--font-heading); }

:where(button:not(.primary, .ghost, .plain, [role="tab"], table *)) {
  border: 1px solid #2b223340;
  background-color: white;
}

:where(button:not(.primary, .ghost, .plain, [role="tab"], table *)):where(:hover) { background-color: var(--hover); }

/* Whoever the underdog is, it wears pink. */
[class*="team-"] { --team: #ec3f94; }
.team-bears { --team: #9e2b1e; }
.team-dragons { --team: #1f9d57; }
.team-sharks { --team: #2386e0; }
.team-tigers { --team: #f58a14; }
.team-wolves { --team: #7a5cd6; }
.team-none { --team: var(--steel); }

/* A mascot's banner, or its place in the row of head counts. Each sets its own --card-edge. */
.mascot-card {
  border-radius: 8px;
  background: color-mix(in srgb, var(--team) 14%, white);
  box-shadow: inset 0 0 0 var(--card-edge) var(--team);
  color: var(--ink);
}

.mascot-card.shut { background: var(--slate); box-shadow: none; color: #d5dbf2; }
.mascot-card.shut .portrait { filter: grayscale(0.8); opacity: 0.7; }

/* On a short screen the page narrows, so that the whole gym and the chair's desk stay in view. */
.page {
  max-width: clamp(72rem, 215vh - 17rem, 104rem);
  margin-inline: auto;
  padding: 0 16px 16px;
}

@media (max-width: 600px) {
  .page { padding-inline: 6px; }
}

@media (prefers-reduced-motion: reduce) {
  * { animation: none !important; transition: none !important; }
}
