<svg xmlns="http://www.w3.org/2000/svg" viewBox="0 0 32 32">
  <rect width="32" height="32" rx="7" fill="#12292a"/>
  <path d="M3 27c6 0 23 1 23-12a9.5 9.5 0 0 0-19 0 6.5 6.5 0 0 0 13 0 3.5 3.5 0 0 0-7 0" fill="none" stroke="#ecc675" stroke-width="2.6" stroke-linecap="round"/>
</svg>
