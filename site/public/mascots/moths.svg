<svg xmlns="http://www.w3.org/2000/svg" viewBox="0 0 64 64" fill="none" stroke="#2b2233" stroke-width="2" stroke-linecap="round" stroke-linejoin="round">
  <path d="M29 27C20 16 8 16 2 20c0 10 5 17 13 19-5 5-4 15 2 17 6 1 11-6 13-12zM35 27c9-11 21-11 27-7 0 10-5 17-13 19 5 5 4 15-2 17-6 1-11-6-13-12z" fill="#f78fbd"/>
  <circle cx="14" cy="28" r="4.5" fill="#ffe58a"/>
  <circle cx="50" cy="28" r="4.5" fill="#ffe58a"/>
  <ellipse cx="32" cy="41" rx="6.5" ry="14" fill="#ffe58a"/>
  <path d="M27 42h10M27 48h10"/>
  <path d="M29 17C22 15 19 9 19 4c6 1 10 6 10 13zM35 17c7-2 10-8 10-13-6 1-10 6-10 13z" fill="#d6a566"/>
  <circle cx="32" cy="24" r="9" fill="#ffe58a"/>
  <circle cx="28" cy="24" r="2.6" fill="#2b2233" stroke="none"/>
  <circle cx="36" cy="24" r="2.6" fill="#2b2233" stroke="none"/>
</svg>
