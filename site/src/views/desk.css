.desk {
  display: flex;
  flex-wrap: wrap;
  align-items: center;
  justify-content: space-between;
  gap: 10px 12px;
}

.minimums {
  display: grid;
  flex: 1 1 25rem;
  grid-template-columns: auto repeat(12, minmax(0, 1fr));
  align-items: center;
  gap: 3px;
  max-width: 36rem;
}

.minimums b { margin-right: 6px; }
.minimum-choice { min-width: 0; padding-inline: 0; font-weight: 700; }

.minimum-choice[aria-pressed="true"] {
  border-color: var(--wall);
  background: var(--wall);
  color: white;
  opacity: 1;
}

.tools { display: flex; flex-wrap: wrap; gap: 6px; }

@media (max-width: 600px) {
  .minimums { grid-template-columns: auto repeat(6, minmax(0, 1fr)); gap: 4px; }
  .minimums b { grid-row: span 2; }
  .tools, .tools button { flex: 1; }
}
