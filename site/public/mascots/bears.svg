<svg xmlns="http://www.w3.org/2000/svg" viewBox="0 0 64 64" fill="none" stroke="#2b2233" stroke-width="2" stroke-linecap="round" stroke-linejoin="round">
  <circle cx="14" cy="16" r="9" fill="#8d5a34"/>
  <circle cx="50" cy="16" r="9" fill="#8d5a34"/>
  <circle cx="14" cy="16" r="4" fill="#dcae7e" stroke="none"/>
  <circle cx="50" cy="16" r="4" fill="#dcae7e" stroke="none"/>
  <ellipse cx="32" cy="36" rx="25" ry="23" fill="#8d5a34"/>
  <ellipse cx="32" cy="45" rx="12" ry="10" fill="#e8c497"/>
  <circle cx="22" cy="32" r="2.3" fill="#2b2233" stroke="none"/>
  <circle cx="42" cy="32" r="2.3" fill="#2b2233" stroke="none"/>
  <path d="M17 25l9 4M47 25l-9 4"/>
  <path d="M28 40h8l-4 4z" fill="#2b2233"/>
  <path d="M32 44v4m-5 2q5-4 10 0"/>
</svg>
