.help { width: min(36rem, 100vw - 12px); background: var(--paper); }
h2 { outline: none; }
ul { display: grid; gap: 12px; padding: 0; list-style: none; }
li { display: flex; gap: 12px; margin: 0; }
li p { margin: 0; }
.symbol { flex: none; width: 24px; height: 24px; color: var(--primary-text); }
