<svg xmlns="http://www.w3.org/2000/svg" viewBox="0 0 32 32">
  <rect width="32" height="32" rx="7" fill="#0a4257"/>
  <path d="M16 18 4 12M16 18 9 5M16 18V3M16 18 23 5M16 18 28 12" stroke="#ff6f9c" stroke-width="3.5" stroke-linecap="round"/>
  <path d="M10 17h12l1 12H9z" fill="#fbf3df"/>
</svg>
