.wall {
  display: grid;
  grid-template-columns: repeat(3, minmax(0, 1fr));
  gap: 8px;
}

.bunting { grid-area: 1 / 2; width: 100%; max-height: 56px; }
.cord { fill: none; stroke: var(--steel); stroke-width: 1.5; }
.flag { fill: var(--steel); }
.flag.gold { fill: var(--gold); }

.banner {
  --card-edge: 3px;
  grid-row: 1;
  display: grid;
  grid-template: "portrait name button" auto "portrait tally button" auto / auto minmax(0, 1fr) auto;
  align-items: center;
  column-gap: 8px;
  padding: 6px 8px;
  transition: background 0.3s, box-shadow 0.3s;
}

.portrait { grid-area: portrait; width: 46px; height: 46px; transition: filter 0.3s, opacity 0.3s; }
h3 { grid-area: name; margin: 0; font-size: 0.9rem; line-height: 1.2; }

.tally {
  grid-area: tally;
  display: flex;
  align-items: center;
  gap: 6px;
  height: 1.7rem;
  margin: 0;
}

.tally b { font-size: 1.6rem; font-weight: 800; line-height: 1; }
.tally small { color: inherit; font-size: 0.8rem; }
.crown { display: flex; flex: none; }
.crown :global(svg) { width: 20px; height: 20px; fill: var(--gold); }

.control { grid-area: button; padding-inline: 10px; font-weight: 600; }
.locked { gap: 4px; padding-inline: 4px; border-color: transparent; background: none; box-shadow: none; opacity: 1; font-size: 0.85rem; }

/* The two buttons have a fixed size, so that nothing shifts as their words change. */
.merging { grid-template: "portrait name button" 1.7rem "portrait tally merge" 1.7rem / auto minmax(0, 1fr) 4.9rem; row-gap: 3px; }
.merging .control { height: 100%; min-height: 0; padding: 0; }
.merge { grid-area: merge; }
.offered[aria-disabled="false"]:not(:global(.hinted)) { border-color: var(--wall); background: var(--wall); color: white; }
.partner { gap: 3px; border-color: transparent; background: none; box-shadow: none; opacity: 1; font-size: 0.72rem; line-height: 1.05; text-align: start; white-space: normal; }
.companion { flex: none; width: 24px; height: 24px; }

.shut h3 { color: inherit; }

/* The browser would otherwise scroll the page to keep a wobbling banner in place. */
.doomed { animation: wobble 0.3s ease-in-out infinite alternate; overflow-anchor: none; }
.doomed b { color: #c2182b; }

@keyframes wobble {
  from { rotate: -1.2deg; }
  to { rotate: 1.2deg; }
}

/* These widths go by the text size, since larger text runs out of room sooner. */
@container gym (max-width: 51.25rem) {
  .banner { column-gap: 5px; padding-inline: 6px; }
  .portrait { width: 38px; height: 38px; }
  .control { padding-inline: 7px; }
}

@container gym (max-width: 43.125rem) {
  .wall { gap: 5px; }

  .banner {
    grid-template: "portrait name" auto "portrait tally" auto "button button" auto / auto minmax(0, 1fr);
    column-gap: 4px;
    padding: 6px;
  }

  .portrait { width: clamp(26px, 6.5cqi, 46px); height: auto; }
  h3 { font-family: var(--font-sans); font-size: clamp(0.72rem, 2.2cqi, 0.9rem); }
  .tally { gap: 3px; }
  .tally small { font-size: clamp(0.68rem, 2cqi, 0.8rem); }
  .control { margin-top: 2px; padding-inline: 0; }

  .merging { grid-template: "portrait name name" auto "portrait tally tally" auto "button button merge" 2.2rem / auto minmax(0, 1fr) 50%; row-gap: 0; }
  .merging .control { height: 2rem; }
}

@container gym (max-width: calc(20rem + 272px)) {
  .merging { grid-template: "portrait name" auto "portrait tally" auto "button button" 2.2rem "merge merge" 2.2rem / auto minmax(0, 1fr); }
}

/* There's no room here for a long name beside the portrait, so it has a row of its own. From here
   down, what's in a banner shrinks with it, but the crown doesn't. */
@container gym (max-width: 23.125rem) {
  .banner { grid-template: "name name" auto "portrait tally" auto "button button" auto / auto minmax(0, 1fr); column-gap: 2px; padding-inline: 5px; }
  .merging { grid-template: "name name" auto "portrait tally" auto "button button" 2.2rem "merge merge" 2.2rem / auto minmax(0, 1fr); }
  .portrait { width: 7cqi; }
  h3 { font-size: min(0.72rem, 4.6cqi); }
  .tally { gap: 2px; }
  .tally b { font-size: min(1.6rem, 7.2cqi); }
  .tally small, .partner { font-size: min(0.7rem, 3.6cqi); }
  .crown :global(svg) { width: 18px; height: 18px; }
  .control:not(.locked, .partner) { font-size: min(1em, 5.6cqi); }
  .locked { gap: 2px; font-size: min(0.85rem, 4.4cqi); }
  .shut .portrait, .companion { width: 5.4cqi; height: auto; }
}
