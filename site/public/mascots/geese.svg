<svg xmlns="http://www.w3.org/2000/svg" viewBox="0 0 64 64" fill="none" stroke="#2b2233" stroke-width="2" stroke-linecap="round" stroke-linejoin="round">
  <path d="M12 61c1-10 6-14 5-26C16 18 18 6 30 6c8 0 12 5 13 11l-1 12c-3 3-9 3-10 8-1 9 7 14 9 24z" fill="#fff"/>
  <path d="M40 23l18 10c-6 2-13 0-18-3z" fill="#ff9838"/>
  <path d="M41 15l21 2c-4 6-14 8-22 8z" fill="#ff9838"/>
  <circle cx="32" cy="17" r="2.3" fill="#2b2233" stroke="none"/>
  <path d="M27 11l9 4"/>
  <path d="M25 45l-11-6v13zM25 45l11-6v13z" fill="#f0559f"/>
  <circle cx="25" cy="45" r="3" fill="#f0559f"/>
</svg>
