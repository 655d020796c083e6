.who { display: grid; line-height: 1.1; }
.who small { color: #8c5a68; font-size: 0.75rem; }
