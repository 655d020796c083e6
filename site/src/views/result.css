.result { width: min(57rem, 100vw - 12px); max-width: none; background: var(--paper); }

header { display: flex; align-items: center; gap: 16px; }
header div { flex: 1; }
h2 { margin: 0; font-size: 1.8rem; }
.verdict { margin: 2px 0 0; }
.award { font-size: 2.4rem; }
.winner { width: 76px; height: 76px; animation: bow 0.7s ease-in-out 4 alternate; }

@keyframes bow {
  to { rotate: -10deg; scale: 1.12; }
}

figure { min-width: 0; margin: 12px 0 0; }
figcaption { color: var(--muted-foreground); font-size: 0.85rem; text-align: center; }
footer { display: flex; flex-wrap: wrap; justify-content: end; gap: 8px; margin-top: 10px; }

@media (max-width: 600px) {
  .result { padding: 14px; }
  header { flex-wrap: wrap; gap: 6px 10px; }
  header div { flex-basis: 60%; }
  h2 { font-size: 1.35rem; }
  .verdict { font-size: 0.9rem; }
  .award { margin-inline: auto; font-size: 1.8rem; }
  .winner { width: 56px; height: 56px; }
}
