<svg xmlns="http://www.w3.org/2000/svg" viewBox="0 0 32 32">
  <rect x="1" y="5" width="30" height="22" rx="2" fill="#d9a663"/>
  <path d="M3 5h17v13H1V7a2 2 0 0 1 2-2z" fill="#2f6b45"/>
  <path d="M1 18.5h30M20.5 5v13" stroke="#3b2410" stroke-width="1.5"/>
</svg>
