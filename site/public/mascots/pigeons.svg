<svg xmlns="http://www.w3.org/2000/svg" viewBox="0 0 64 64" fill="none" stroke="#2b2233" stroke-width="2" stroke-linecap="round" stroke-linejoin="round">
  <path d="M8 60c2-12 9-16 10-30C19 16 25 6 35 6c9 0 14 7 14 16 0 12 5 24 6 38z" fill="#9aa5bd"/>
  <path d="M17 36q16 8 33-1l2 8q-18 9-38 1z" fill="#3fbf9a"/>
  <path d="M14 44q20 8 38-1l2 8q-21 9-43 1z" fill="#f0559f"/>
  <path d="M47 19l14 7-14 3z" fill="#f6b73c"/>
  <ellipse cx="48" cy="19" rx="3.5" ry="2.5" fill="#fff"/>
  <circle cx="35" cy="20" r="7" fill="#ff9838"/>
  <circle cx="35" cy="20" r="3" fill="#2b2233" stroke="none"/>
</svg>
