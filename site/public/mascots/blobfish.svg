<svg xmlns="http://www.w3.org/2000/svg" viewBox="0 0 64 64" fill="none" stroke="#2b2233" stroke-width="2" stroke-linecap="round" stroke-linejoin="round">
  <path d="M10 38L2 34c-1 6 1 11 6 13zM54 38l8-4c1 6-1 11-6 13z" fill="#f0559f"/>
  <path d="M32 11c15 0 21 12 23 25 1 7 5 11 3 16-3 6-14 4-26 4S9 58 6 52c-2-5 2-9 3-16 2-13 8-25 23-25z" fill="#ffbfcf"/>
  <path d="M14 50c4-9 11-9 18-9s14 0 18 9c-6-3-11-3-18-3s-12 0-18 3z" fill="#f78fbd"/>
  <path d="M27 27c-1 5-4 8-3 13 2 7 14 7 16 0 1-5-2-8-3-13" fill="#ffa8c0"/>
  <circle cx="19" cy="29" r="2.3" fill="#2b2233" stroke="none"/>
  <circle cx="45" cy="29" r="2.3" fill="#2b2233" stroke="none"/>
  <path d="M16 25l6-3M48 25l-6-3"/>
</svg>
