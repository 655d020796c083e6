<svg xmlns="http://www.w3.org/2000/svg" viewBox="0 0 64 64" fill="none" stroke="#2b2233" stroke-width="2" stroke-linecap="round" stroke-linejoin="round">
  <ellipse cx="32" cy="34" rx="27" ry="25" fill="#a98467"/>
  <path d="M27 10l2-6 3 5 4-5 1 6" fill="#a98467"/>
  <path d="M32 21c10-4 22 1 22 14 0 11-10 17-22 17s-22-6-22-17c0-13 12-18 22-14z" fill="#f6e7cf"/>
  <path d="M26 29c3 4 0 7-4 8l-10 4c-3-7 8-17 14-12zM38 29c-3 4 0 7 4 8l10 4c3-7-8-17-14-12z" fill="#6b4a35" stroke="none"/>
  <path d="M19 32q3 3 6 0M39 32q3 3 6 0" stroke="#fff"/>
  <ellipse cx="32" cy="38" rx="4" ry="2.6" fill="#2b2233" stroke="none"/>
  <path d="M25 44q7 5 14 0"/>
  <circle cx="51" cy="14" r="5.5" fill="#f0559f"/>
  <circle cx="51" cy="14" r="1.8" fill="#ffd95e" stroke="none"/>
</svg>
