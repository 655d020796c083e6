<svg xmlns="http://www.w3.org/2000/svg" viewBox="0 0 64 64" fill="none" stroke="#2b2233" stroke-width="2" stroke-linecap="round" stroke-linejoin="round">
  <path d="M19 24C11 22 8 15 9 8c7 2 12 7 13 14zM13 32C7 32 2 27 2 21c6 0 11 3 14 8zM12 40c-4 3-8 2-10-2 3-4 7-4 11-3zM45 24c8-2 11-9 10-16-7 2-12 7-13 14zM51 32c6 0 11-5 11-11-6 0-11 3-14 8zM52 40c4 3 8 2 10-2-3-4-7-4-11-3z" fill="#f0559f"/>
  <ellipse cx="32" cy="38" rx="22" ry="18" fill="#ffc9de"/>
  <circle cx="20" cy="36" r="2.7" fill="#2b2233" stroke="none"/>
  <circle cx="44" cy="36" r="2.7" fill="#2b2233" stroke="none"/>
  <path d="M25 42q7 7 14 0"/>
  <ellipse cx="17" cy="43" rx="3" ry="2" fill="#f78fbd" stroke="none"/>
  <ellipse cx="47" cy="43" rx="3" ry="2" fill="#f78fbd" stroke="none"/>
</svg>
