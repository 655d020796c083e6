@import "stet/look";

@palette { color: #d6237e; gray: warm }

:root {
  --ink: #2b2233;
  --wall: #232a4d;
  --paper: #fffdf8;
  --gold: #ffc83d;
  --radius: 10px;
  --font-heading: Rockwell, "Rockwell Nova", "Roboto Slab", "DejaVu Serif", Georgia, serif;
}

body { background: #f7efe0; }

/* Whoever the underdog is, it wears pink. */
[class*="team-"] { --team: #ec3f94; }
.team-bears { --team: #8d5a34; }
.team-dragons { --team: #1f9d57; }
.team-sharks { --team: #2386e0; }
.team-tigers { --team: #f58a14; }
.team-wolves { --team: #7a5cd6; }
.team-none { --team: #8f9abf; }
