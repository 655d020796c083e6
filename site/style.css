@import "stet/look";

@palette { color: #d6237e; gray: warm }

:root {
  --ink: #2b2233;
  --wall: #232a4d;
  --paper: #fffdf8;
  --gold: #ffc83d;
  --radius: 10px;
  --font-heading: Rockwell, "Rockwell Nova", "Roboto Slab", "DejaVu Serif", Georgia, serif;
}

html, body, .light { background: #f7efe0; }
h1, h2 { font-family: var(--font-heading); }

:where(button:not(.primary, .ghost, .plain, [role="tab"], table *)) {
  border: 1px solid #2b223340;
  background-color: white;
}

:where(button:not(.primary, .ghost, .plain, [role="tab"], table *)):where(:hover) { background-color: #fff3cf; }

/* Whoever the underdog is, it wears pink. */
[class*="team-"] { --team: #ec3f94; }
.team-bears { --team: #9e2b1e; }
.team-dragons { --team: #1f9d57; }
.team-sharks { --team: #2386e0; }
.team-tigers { --team: #f58a14; }
.team-wolves { --team: #7a5cd6; }
.team-none { --team: #8f9abf; }

/* On a short screen the page narrows, so that the whole gym and the chair's desk stay in view. */
.page {
  max-width: clamp(72rem, 215vh - 17rem, 104rem);
  margin-inline: auto;
  padding: 0 16px 16px;
}

@media (max-width: 600px) {
  .page { padding-inline: 6px; }
}

@media (prefers-reduced-motion: reduce) {
  * { animation: none !important; transition: none !important; }
}
