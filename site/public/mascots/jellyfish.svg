<svg xmlns="http://www.w3.org/2000/svg" viewBox="0 0 64 64" fill="none" stroke="#2b2233" stroke-width="2" stroke-linecap="round" stroke-linejoin="round">
  <path d="M15 36c-6 8 4 12-3 21M26 37c-5 8 4 14-1 23M38 37c5 8-4 14 1 23M49 36c6 8-4 12 3 21" stroke-width="7"/>
  <path d="M15 36c-6 8 4 12-3 21M26 37c-5 8 4 14-1 23M38 37c5 8-4 14 1 23M49 36c6 8-4 12 3 21" stroke="#ffc9de" stroke-width="3"/>
  <path d="M7 33C7 14 18 4 32 4s25 10 25 29q-4 8-10 3-5 6-10 1-5 5-10 0-5 5-10-1-6 5-10-3z" fill="#f78fbd"/>
  <path d="M15 18q3-6 9-8" stroke="#fff" stroke-width="3"/>
  <path d="M24 23h0M40 23h0" stroke-width="5.4"/>
  <path d="M28 28q4 4 8 0"/>
  <path d="M17 29h2M45 29h2" stroke="#f0559f" stroke-width="4"/>
</svg>
