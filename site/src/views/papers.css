.papers {
  grid-area: papers;
  padding: 4px 14px 10px;
  border-radius: 16px;
  background: var(--paper);
  box-shadow: var(--paper-shadow);
}

.papers :global([role="tablist"]) { flex-wrap: wrap; row-gap: 0; }
.sheet { margin: 0; padding: 0; }

.sheet :global(.ballots) { max-height: 27rem; border: 0; background: none; --row-background: var(--paper); }
.sheet :global(.ballots :is(td, th)) { height: auto; padding: 4px 4px; text-align: start; white-space: nowrap; }
.sheet :global(.ballots th) { padding-block: 0; }
.sheet :global(.ballots th button) { flex-direction: row; }

.minutes { max-height: 24rem; margin: 0; padding: 8px; overflow: auto; list-style: none; font-size: 0.9rem; }
.minutes li { margin: 0; padding: 4px 0 4px 12px; border-left: 3px solid var(--border); }
.minutes .ruling { margin-top: 10px; border-color: var(--primary); }
