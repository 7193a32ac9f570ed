<svg xmlns="http://www.w3.org/2000/svg" viewBox="0 0 32 32">
  <rect x="1" y="1" width="30" height="30" rx="5" fill="#fffdf8" stroke="#3b342c" stroke-width="2"/>
  <circle cx="13" cy="19" r="9" fill="#f2a583"/>
  <path d="M2 14H20q4 0 4-4V2" fill="none" stroke="#2563c9" stroke-width="3"/>
</svg>
