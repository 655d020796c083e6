<svg xmlns="http://www.w3.org/2000/svg" viewBox="0 0 64 64" fill="none" stroke="#2b2233" stroke-width="2" stroke-linecap="round" stroke-linejoin="round">
  <path d="M33 12c0-4 1-6 3-8m-1 3c4-4 9-3 10-1-3 3-7 3-10 1z" fill="#6fc46a"/>
  <path d="M30 11c13-2 21 6 22 16 1 7 5 10 4 18-1 10-11 15-24 15S9 54 9 43c0-7 4-10 5-17 1-8 7-14 16-15z" fill="#d6a566"/>
  <circle cx="24" cy="32" r="2.3" fill="#2b2233" stroke="none"/>
  <circle cx="40" cy="32" r="2.3" fill="#2b2233" stroke="none"/>
  <path d="M28 39q4 4 8 0"/>
  <ellipse cx="19" cy="38" rx="3.5" ry="2.3" fill="#f0559f" stroke="none"/>
  <ellipse cx="45" cy="38" rx="3.5" ry="2.3" fill="#f0559f" stroke="none"/>
  <path d="M22 20l2-1M42 21l2 1M18 49l2 1M44 51l2-1M32 53h2" stroke="#9a6b32"/>
</svg>
