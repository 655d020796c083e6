/* chart.stet spaces its columns by this width and the dialog's padding, so if either changes, mend
   `widest_window` and `dialog_surround` there. */
.result { width: min(57rem, 100vw - 12px); max-width: none; padding-bottom: 0; background: var(--paper); }

header { display: flex; align-items: center; gap: 16px; }
header div { flex: 1; }
h2 { margin: 0; outline: none; font-size: 1.8rem; }
.verdict { margin: 2px 0 0; }
.award { font-size: 2.4rem; }
.winner { width: 76px; height: 76px; animation: bow 0.7s ease-in-out 4 alternate; }

@keyframes bow {
  to { rotate: -10deg; scale: 1.12; }
}

figure { min-width: 0; margin: 12px 0 0; }
figcaption { display: flex; align-items: center; gap: 10px; margin-top: 4px; color: var(--muted-foreground); font-size: 0.85rem; }
select { flex: none; width: auto; }

/* The buttons stay in view on a screen that's too short for the chart, and don't cover the focus. */
.result { scroll-padding-bottom: 4.5rem; }

footer {
  position: sticky;
  bottom: 0;
  z-index: 2;
  display: flex;
  flex-wrap: wrap;
  justify-content: end;
  gap: 8px;
  margin-top: 4px;
  padding-block: 8px 16px;
  background: var(--paper);
}

@media (max-width: 600px) {
  .result { padding: 14px 14px 0; }
  header { flex-wrap: wrap; gap: 6px 10px; }
  header div { flex-basis: 60%; }
  h2 { font-size: 1.35rem; }
  footer > :global(*) { padding-inline: 8px; }
  footer { gap: 4px; }
  .verdict { font-size: 0.9rem; }
  .award { margin-inline: auto; font-size: 1.8rem; }
  .winner { width: 56px; height: 56px; }
}
