<svg xmlns="http://www.w3.org/2000/svg" viewBox="0 0 32 32">
  <rect x="12" y="15" width="8" height="15" rx="4" fill="#d9d2bc"/>
  <path d="M2 18a14 15 0 0 1 28 0q-14 4-28 0" fill="#ee5446"/>
  <g fill="#fff4e4">
    <circle cx="9" cy="14" r="2"/>
    <circle cx="15" cy="8" r="2"/>
    <circle cx="22" cy="13" r="2.4"/>
  </g>
</svg>
