main {
  display: grid;
  grid-template: "stage brief" auto "stage papers" 1fr / minmax(0, 1fr) 23.5rem;
  align-items: start;
  gap: 12px 16px;
  padding: 0;
}

.stage { grid-area: stage; display: grid; grid-template-columns: minmax(0, 1fr); gap: 10px; }
.walls { padding: 10px; border-radius: 16px; background: var(--wall); }

.brief {
  grid-area: brief;
  display: grid;
  grid-template-columns: auto 1fr;
  align-items: center;
  gap: 8px 12px;
  padding: 14px 16px;
  border-radius: 16px;
  background: var(--paper);
  box-shadow: var(--paper-shadow);
}

.brief p, .brief h2 { margin: 0; }
.brief h2 { font-size: 1.4rem; line-height: 1.2; }
.underdog { width: 56px; height: 56px; }
hgroup p { color: var(--primary-text); font-size: 0.85rem; font-weight: 700; }
.story, .score { grid-column: 1 / -1; font-size: 0.9rem; line-height: 1.4; }

.score {
  display: flex;
  align-items: center;
  justify-content: space-between;
  gap: 8px;
  padding-top: 8px;
  border-top: 1px solid var(--border);
}

.made { padding: 2px 10px; border-radius: 1em; background: var(--wall); color: white; font-weight: 700; white-space: nowrap; }
.made.over { background: #a8431f; }

@media (max-width: 1000px) {
  main { grid-template: "brief" "stage" "papers" / minmax(0, 1fr); }
}

@media (max-width: 600px) {
  .walls { padding: 6px; border-radius: 12px; }
}
