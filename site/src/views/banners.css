.wall {
  display: grid;
  grid-template-columns: repeat(3, minmax(0, 1fr));
  gap: 8px;
}

.bunting { grid-area: 1 / 2; width: 100%; max-height: 56px; }
.cord { fill: none; stroke: var(--steel); stroke-width: 1.5; }
.flag { fill: var(--steel); }
.flag.gold { fill: var(--gold); }

/* A banner is a grid of three columns, at every width. `.merging` is one that has a second button.
   The queries below change only the rows that have run out of room. */
.banner {
  --card-edge: 3px;
  --rows: "portrait name button" auto "portrait tally button" auto;
  --last-column: auto;

  /* These are the top rows once the buttons have gone underneath. */
  --heading-rows: "portrait name name" auto "portrait tally tally" auto;

  grid-row: 1;
  display: grid;
  grid-template: var(--rows) / auto minmax(0, 1fr) var(--last-column);
  align-items: center;
  column-gap: 8px;
  padding: 6px 8px;
  transition: background 0.3s, box-shadow 0.3s;
}

/* The two buttons have a fixed size, so that nothing shifts as their words change. */
.merging {
  --rows: "portrait name button" 1.7rem "portrait tally merge" 1.7rem;
  --last-column: 4.9rem;
  row-gap: 3px;
}

.portrait { grid-area: portrait; width: 46px; height: 46px; transition: filter 0.3s, opacity 0.3s; }
h3 { grid-area: name; margin: 0; font-size: 0.9rem; line-height: 1.2; }

.tally {
  grid-area: tally;
  display: flex;
  align-items: center;
  gap: 6px;
  height: 1.7rem;
  margin: 0;
}

.tally b { font-size: 1.6rem; font-weight: 800; line-height: 1; }
.tally small { color: inherit; font-size: 0.8rem; }
.crown { display: flex; flex: none; }
.crown :global(svg) { width: 20px; height: 20px; fill: var(--gold); }

.control { grid-area: button; padding-inline: 10px; font-weight: 600; }
.merging .control { height: 100%; min-height: 0; padding: 0; }
.merge { grid-area: merge; }
.offered[aria-disabled="false"]:not(:global(.hinted)) { border-color: var(--wall); background: var(--wall); color: white; }

/* These two can't be pressed, so they look like labels. */
.locked, .partner { border-color: transparent; background: none; box-shadow: none; opacity: 1; }
.locked { gap: 4px; padding-inline: 4px; font-size: 0.85rem; }
.partner { gap: 3px; font-size: 0.72rem; line-height: 1.05; text-align: start; white-space: normal; }
.companion { flex: none; width: 24px; height: 24px; }

.shut h3 { color: inherit; }

/* The browser would otherwise scroll the page to keep a wobbling banner in place. */
.doomed { animation: wobble 0.3s ease-in-out infinite alternate; overflow-anchor: none; }
.doomed b { color: #c2182b; }

@keyframes wobble {
  from { rotate: -1.2deg; }
  to { rotate: 1.2deg; }
}

/* The gym's widths below go by the text size, since larger text runs out of room sooner. After
   changing one, run slow/fit.sh. */

/* A long name is running out of room between the portrait and the button, so both give way. */
@container gym (max-width: 51.25rem) {
  .banner { column-gap: 5px; padding-inline: 6px; }
  .portrait { width: 38px; height: 38px; }
  .control { padding-inline: 7px; }
}

/* There's no room for a button beside the name, so the buttons share a row underneath. */
@container gym (max-width: 43.125rem) {
  .wall { gap: 5px; }
  .banner { --rows: var(--heading-rows) "button button button" auto; --last-column: 0px; column-gap: 4px; }
  .merging { --rows: var(--heading-rows) "button button merge" 2.2rem; --last-column: 50%; row-gap: 0; }
  .portrait { width: clamp(26px, 6.5cqi, 46px); height: auto; }
  h3 { font-family: var(--font-sans); font-size: clamp(0.72rem, 2.2cqi, 0.9rem); }
  .tally { gap: 3px; }
  .tally small { font-size: clamp(0.68rem, 2cqi, 0.8rem); }
  .control { margin-top: 2px; padding-inline: 0; }
  .merging .control { height: 2rem; }
}

/* Half a banner has no room for a partner's picture and name, so each button gets a row. The width
   is partly in pixels, since the pictures and the gaps don't grow with the text. */
@container gym (max-width: calc(20rem + 272px)) {
  .merging { --rows: var(--heading-rows) "button button button" 2.2rem "merge merge merge" 2.2rem; --last-column: 0px; }
}

/* There's no room for a long name beside the portrait, so it has a row of its own. From here down,
   what's in a banner shrinks with it, but the crown doesn't. */
@container gym (max-width: 23.125rem) {
  .banner { --heading-rows: "name name name" auto "portrait tally tally" auto; column-gap: 2px; padding-inline: 5px; }
  .portrait { width: 7cqi; }
  h3 { font-size: min(0.72rem, 4.6cqi); }
  .tally { gap: 2px; }
  .tally b { font-size: min(1.6rem, 7.2cqi); }
  .tally small, .partner { font-size: min(0.7rem, 3.6cqi); }
  .crown :global(svg) { width: 18px; height: 18px; }
  .control:not(.locked, .partner) { font-size: min(1em, 5.6cqi); }
  .locked { gap: 2px; font-size: min(0.85rem, 4.4cqi); }
  .shut .portrait, .companion { width: 5.4cqi; height: auto; }
}
