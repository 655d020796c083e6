.hinted {
  background: var(--gold);
  animation: beckon 1s ease-out infinite;
}

@keyframes beckon {
  from { box-shadow: 0 0 0 0 var(--gold); }
  to { box-shadow: 0 0 0 10px transparent; }
}
