<svg xmlns="http://www.w3.org/2000/svg" viewBox="0 0 64 64" fill="none" stroke="#2b2233" stroke-width="2" stroke-linecap="round" stroke-linejoin="round">
  <path d="M14 46L4 51M17 51l-8 8M50 46l10 5M47 51l8 8M16 39l-6-10M48 39l6-10" stroke-width="3"/>
  <path d="M27 32l-1-11M37 32l1-11"/>
  <path d="M10 31C0 29-1 15 7 9l3 11 6-9c6 7 3 19-6 20zM54 31c10-2 11-16 3-22l-3 11-6-9c-6 7-3 19 6 20z" fill="#f78fbd"/>
  <ellipse cx="32" cy="43" rx="20" ry="13.5" fill="#f0559f"/>
  <circle cx="26" cy="20" r="5" fill="#fff"/>
  <circle cx="38" cy="20" r="5" fill="#fff"/>
  <path d="M27 20h0M37 20h0" stroke-width="4.4"/>
  <path d="M24 42q8 9 16 0"/>
  <path d="M18 42h1M45 42h1" stroke="#ffc9de" stroke-width="4"/>
</svg>
