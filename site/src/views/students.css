.who { display: grid; line-height: 1.1; }
.who small { color: var(--aside); font-size: 0.75rem; }
