<svg xmlns="http://www.w3.org/2000/svg" viewBox="0 0 64 64" fill="none" stroke="#2b2233" stroke-width="2" stroke-linecap="round" stroke-linejoin="round">
  <path d="M39 9h20v29c0 5-2 8-6 11L41 58c-9 6-18-6-10-13l8-7z" fill="#ffe58a"/>
  <path d="M39 16h20M39 24h20M39 32h20"/>
  <path d="M17 4h25v31c0 6-2 9-7 13L20 59C9 66-3 52 7 43l10-8z" fill="#f0559f"/>
  <path d="M17 4h25v8H17z" fill="#fff"/>
  <path d="M7 43l3-2.4c7 2 13 8 13 16L20 59C9 66-3 52 7 43zM42 35c0 6-2 9-7 13-4-5-2-13 7-13z" fill="#ffc9de"/>
  <circle cx="24.5" cy="20" r="4.2" fill="#fff"/>
  <circle cx="34.5" cy="20" r="4.2" fill="#fff"/>
  <path d="M25 21h0M34 19h0" stroke-width="3.6"/>
  <path d="M24 29q5 5 10 0"/>
</svg>
