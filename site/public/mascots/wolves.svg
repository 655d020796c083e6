<svg xmlns="http://www.w3.org/2000/svg" viewBox="0 0 64 64" fill="none" stroke="#2b2233" stroke-width="2" stroke-linecap="round" stroke-linejoin="round">
  <path d="M10 4l14 11h16L54 4l1 24 6 11-8 2 2 7-13 4-10 9-10-9-13-4 2-7-8-2 6-11z" fill="#7668d6"/>
  <path d="M14 12l6 5-6 6zM50 12l-6 5 6 6z" fill="#3d3480" stroke="none"/>
  <path d="M11 41c6-4 12-4 16-3l5-12 5 12c4-1 10-1 16 3l2 7-13 4-10 9-10-9-13-4z" fill="#efedff"/>
  <path d="M17 28l10 4c-3 4-9 3-10-4zM47 28l-10 4c3 4 9 3 10-4z" fill="#ffd95e"/>
  <path d="M22 30v3M42 30v3"/>
  <path d="M28 45h8l-4 4z" fill="#2b2233"/>
  <path d="M32 49v3m-5 1l5-1 5 1"/>
</svg>
