<svg xmlns="http://www.w3.org/2000/svg" viewBox="0 0 64 64" fill="none" stroke="#2b2233" stroke-width="2" stroke-linecap="round" stroke-linejoin="round">
  <path d="M17 22C10 17 9 9 11 3c3 6 8 9 14 11zM47 22c7-5 8-13 6-19-3 6-8 9-14 11z" fill="#ffd95e"/>
  <path d="M14 26L3 26l6 7-5 6 11 1zM50 26h11l-6 7 5 6-11 1z" fill="#187a45"/>
  <path d="M27 13l5-8 5 8z" fill="#187a45"/>
  <path d="M32 12c12 0 20 8 20 19 0 6-3 9-4 13H16c-1-4-4-7-4-13 0-11 8-19 20-19z" fill="#2fae66"/>
  <path d="M22 54l3 7 3-6M42 54l-3 7-3-6" fill="#fff"/>
  <ellipse cx="32" cy="46" rx="17" ry="10" fill="#7fd69b"/>
  <ellipse cx="26" cy="44" rx="1.8" ry="2.6" fill="#2b2233" stroke="none"/>
  <ellipse cx="38" cy="44" rx="1.8" ry="2.6" fill="#2b2233" stroke="none"/>
  <path d="M18 25l10 5c-3 4-10 3-10-5zM46 25l-10 5c3 4 10 3 10-5z" fill="#ffd95e"/>
  <path d="M23 28v3M41 28v3M24 51q8 3 16 0"/>
</svg>
