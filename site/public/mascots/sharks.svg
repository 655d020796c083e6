<svg xmlns="http://www.w3.org/2000/svg" viewBox="0 0 64 64" fill="none" stroke="#2b2233" stroke-width="2" stroke-linecap="round" stroke-linejoin="round">
  <path d="M26 17C28 9 33 4 40 3c-2 5-1 10 1 15z" fill="#2f86dd"/>
  <path d="M11 40L2 54l14-3zM53 40l9 14-14-3z" fill="#2f86dd"/>
  <path d="M32 14c14 0 23 13 23 26 0 12-10 19-23 19S9 52 9 40c0-13 9-26 23-26z" fill="#2f86dd"/>
  <path d="M9 41c6-4 15-8 23-8s17 4 23 8c0 11-10 18-23 18S9 52 9 41z" fill="#eef6ff"/>
  <path d="M17 43q15-7 30 0-3 11-15 11T17 43z" fill="#8e1f3a"/>
  <path d="M18 43l4 4 3-6 4 6 3-7 3 7 4-6 3 6 4-4q-14-7-28 0z" fill="#fff" stroke-width="1.2"/>
  <circle cx="21" cy="29" r="2.3" fill="#2b2233" stroke="none"/>
  <circle cx="43" cy="29" r="2.3" fill="#2b2233" stroke="none"/>
  <path d="M18 23l8 4M46 23l-8 4"/>
</svg>
