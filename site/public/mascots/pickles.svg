<svg xmlns="http://www.w3.org/2000/svg" viewBox="0 0 64 64" fill="none" stroke="#2b2233" stroke-width="2" stroke-linecap="round" stroke-linejoin="round">
  <path d="M34 4c9-1 14 6 15 16 2 14-1 28-9 36-6 6-18 6-21-2-3-7 3-11 4-20 1-7-1-12 0-19 1-6 5-10 11-11z" fill="#8fbf3f"/>
  <path d="M30 10h1M41 11h1M44 38h1M27 46h1M37 50h1M26 54h1M37 43h1" stroke="#4f7a1c" stroke-width="3"/>
  <path d="M19 19h34v3c0 9-14 9-15 1h-4c-1 8-15 8-15-1z" fill="#f0559f"/>
  <path d="M24 22l3 3M43 22l3 3" stroke="#fff"/>
  <path d="M30 34q6 4 11-1"/>
</svg>
