header {
  display: flex;
  align-items: center;
  justify-content: space-between;
  gap: 4px 16px;
  padding-block: 8px;
}

h1 { margin: 0; color: var(--wall); font-size: 1.35rem; white-space: nowrap; }
nav, .extras { display: flex; gap: 2px; }

nav a {
  position: relative;
  display: grid;
  justify-items: center;
  padding: 3px 6px;
  border-radius: 10px;
  font-size: 11px;
}

nav a:hover { background: #fff3cf; }
nav a[aria-current] { background: white; box-shadow: inset 0 0 0 2px var(--primary); }
.portrait { width: 32px; height: 32px; }

@media (max-width: 1240px) {
  nav a { padding-inline: 1px; }
}

@media (max-width: 1100px) {
  header { flex-wrap: wrap; }
  nav { order: 1; justify-content: space-between; width: 100%; }
}

@media (max-width: 600px) {
  h1 { padding-left: 4px; font-size: 1.15rem; }
  nav { display: grid; grid-template-columns: repeat(7, minmax(0, 1fr)); gap: 0; }
  nav a { padding: 4px 0; font-size: 9px; }
  .portrait { width: 26px; height: 26px; }
}

/* On a phone the buttons are only icons, but they keep their words for screen readers. */
@media (max-width: 600px) {
  .extras > :global(button > span) { position: absolute; width: 1px; overflow: hidden; clip-path: inset(50%); }
  .extras > :global(button) { padding-inline: 10px; }
}
