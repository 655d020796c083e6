<svg xmlns="http://www.w3.org/2000/svg" viewBox="0 0 64 64" fill="none" stroke="#2b2233" stroke-width="2" stroke-linecap="round" stroke-linejoin="round">
  <path d="M26 33l-10 3-4-4-3 3 3 2-2 4 4 1 2-2 11-1zM42 33l10 3 4-4 3 3-3 2 2 4-4 1-2-2-11-1zM40 45l9 3 4-1 1 4-3 1v4h-4l-1-3-9-3z" fill="#f78fbd"/>
  <path d="M25 27c-1 8 3 13 0 20-3 6-13 6-16 0-2-2-6-1-6 2 2 13 23 17 34 7 7-7 7-19 6-29z" fill="#f0559f"/>
  <path d="M16 20c0-8 8-12 18-12s18 4 18 12-8 11-18 11-18-3-18-11z" fill="#f0559f"/>
  <circle cx="24" cy="10" r="6" fill="#fff"/>
  <circle cx="44" cy="10" r="6" fill="#fff"/>
  <path d="M25 10h0M43 10h0" stroke-width="5"/>
  <path d="M24 21q10 8 20 0"/>
  <path d="M36 37h0M32 44h0M33 51h0M24 55h0" stroke="#ffe58a" stroke-width="4"/>
</svg>
