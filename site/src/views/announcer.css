.announcer {
  display: flex;
  align-items: center;
  gap: 10px;
  min-height: 2.75rem;
  margin-top: 8px;
  padding-left: 6px;
  color: #dfe4f7;
}

.announcer > :global(svg) { flex: none; width: 22px; height: 22px; color: var(--gold); }
p { flex: 1; margin: 0; font-size: 0.95rem; line-height: 1.3; }
b { color: white; }

@media (max-width: 600px) {
  .announcer { min-height: 4.4rem; }
  p { font-size: 0.85rem; }
}
