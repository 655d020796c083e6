<svg xmlns="http://www.w3.org/2000/svg" viewBox="0 0 64 64" fill="none" stroke="#2b2233" stroke-width="2" stroke-linecap="round" stroke-linejoin="round">
  <circle cx="13" cy="15" r="8" fill="#f7931e"/>
  <circle cx="51" cy="15" r="8" fill="#f7931e"/>
  <circle cx="13" cy="15" r="3.5" fill="#fff" stroke="none"/>
  <circle cx="51" cy="15" r="3.5" fill="#fff" stroke="none"/>
  <path d="M32 11c14 0 23 9 24 22l4 8-6 2c-4 10-12 15-22 15s-18-5-22-15l-6-2 4-8c1-13 10-22 24-22z" fill="#f7931e"/>
  <path d="M32 38c8-3 15 2 14 8-1 7-8 12-14 12s-13-5-14-12c-1-6 6-11 14-8z" fill="#fff"/>
  <path d="M29 12l3 11 3-11zM8 31l9 4-10 2zM56 31l-9 4 10 2zM20 15l5 6-3-7zM44 15l-5 6 3-7z" fill="#2b2233"/>
  <circle cx="23" cy="32" r="2.3" fill="#2b2233" stroke="none"/>
  <circle cx="41" cy="32" r="2.3" fill="#2b2233" stroke="none"/>
  <path d="M18 26l9 4M46 26l-9 4"/>
  <path d="M28 40h8l-4 4z" fill="#e2566f"/>
  <path d="M32 44v3q-3 4-8 1m8-1q3 4 8 1"/>
</svg>
