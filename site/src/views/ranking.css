.ranking { display: flex; gap: 5px; margin: 0; padding: 0; list-style: none; }

li {
  position: relative;
  display: grid;
  flex: none;
  place-items: center;
  width: 29px;
  height: 29px;
  margin: 0;
  border-radius: 50%;
  background: color-mix(in srgb, var(--team) 20%, white);
  box-shadow: inset 0 0 0 1.5px var(--team);
  transition: box-shadow 0.3s, background 0.3s;
}

.portrait { width: 23px; height: 23px; }
.chosen { background: color-mix(in srgb, var(--team) 55%, white); box-shadow: 0 0 0 2px var(--wall); }
.shut { background: #eee9df; }
.shut .portrait { opacity: 0.55; }

.host {
  position: absolute;
  right: -6px;
  bottom: -2px;
  z-index: 1;
  width: 18px;
  height: 18px;
  padding: 1px;
  border-radius: 50%;
  background: white;
  box-shadow: 0 0 0 1.5px var(--team);
}

.shut::after {
  content: "";
  position: absolute;
  width: 100%;
  border-top: 2px solid var(--faded-ink);
  rotate: -45deg;
}
