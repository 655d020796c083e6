header {
  display: flex;
  flex-wrap: wrap;
  align-items: center;
  justify-content: space-between;
  gap: 4px 16px;
  padding-block: 8px;
}

h1 { margin: 0; color: var(--wall); font-size: 1.35rem; white-space: nowrap; }
nav, .extras { display: flex; gap: 2px; }

/* The links close ranks before the header wraps. */
nav { flex: 1; max-width: 656px; }

nav a {
  flex: 1;
  position: relative;
  display: grid;
  justify-items: center;
  padding: 3px 1px;
  border-radius: 10px;
  font-size: 11px;
}

nav a:hover { background: var(--hover); }
nav a[aria-current] { background: white; box-shadow: inset 0 0 0 2px var(--primary); }
.portrait { width: 32px; height: 32px; }

/* The words grow with the browser's text size, and the row of pictures doesn't. */
@media (max-width: calc(40em + 460px)) {
  nav { flex: none; order: 1; justify-content: space-between; width: 100%; max-width: none; }
  nav a { flex: none; }
}

@media (max-width: 600px) {
  h1 { padding-left: 4px; font-size: min(1.15rem, 5.75vw); }
  nav { display: grid; grid-template-columns: repeat(7, minmax(0, 1fr)); gap: 0; }
  nav a { padding: 4px 0; font-size: 9px; }
  .portrait { width: 26px; height: 26px; }
}

/* On a phone the buttons are only icons, but they keep their words for screen readers. */
@media (max-width: 37.5em) {
  .extras > :global(button > span) { position: absolute; width: 1px; overflow: hidden; clip-path: inset(50%); }
  .extras > :global(button) { padding-inline: 10px; }
}
