<svg xmlns="http://www.w3.org/2000/svg" viewBox="0 0 64 64" fill="none" stroke="#2b2233" stroke-width="2" stroke-linecap="round" stroke-linejoin="round">
  <path d="M19 25V14c-5-3-3-9 4-9h16c7 0 9 6 4 9v11z" fill="#f1c47c"/>
  <path d="M55 33h6v5h-6zM12 55v4h8v-4M42 55v4h8v-4" fill="#2b2233"/>
  <path d="M16 22h30q10 0 10 10v23H6V32q0-10 10-10z" fill="#f0559f"/>
  <path d="M6 49h50v6H6z" fill="#d9dee8"/>
  <path d="M11 34q0-7 7-7" stroke="#fff"/>
  <circle cx="23" cy="36" r="2.3" fill="#2b2233" stroke="none"/>
  <circle cx="39" cy="36" r="2.3" fill="#2b2233" stroke="none"/>
  <path d="M26 41q5 5 10 0"/>
</svg>
