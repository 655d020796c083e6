<svg xmlns="http://www.w3.org/2000/svg" viewBox="0 0 64 64" fill="none" stroke="#2b2233" stroke-width="2" stroke-linecap="round" stroke-linejoin="round">
  <path d="M45 28l-3-14M53 28l4-14"/>
  <path d="M3 56c6-7 14-8 24-8h12c2-6 0-22 10-22 8 0 9 8 9 16 0 9-5 15-15 15H3z" fill="#ffd9a1"/>
  <circle cx="24" cy="33" r="18" fill="#f0559f"/>
  <path d="M25 34a3 3 0 1 0-4 2 7 7 0 1 0-5-9 12 12 0 0 0 18 15"/>
  <circle cx="42" cy="12" r="4.5" fill="#fff"/>
  <circle cx="57" cy="12" r="4.5" fill="#fff"/>
  <circle cx="43" cy="12" r="2" fill="#2b2233" stroke="none"/>
  <circle cx="56" cy="12" r="2" fill="#2b2233" stroke="none"/>
  <path d="M46 36q4 4 8 0"/>
</svg>
