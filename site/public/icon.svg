<svg xmlns="http://www.w3.org/2000/svg" viewBox="0 0 32 32">
  <circle cx="16" cy="16" r="14.5" fill="#e2b565" stroke="#4a2a10" stroke-width="3"/>
  <g fill="#c47a26" stroke="#7a4515" stroke-width="1.1">
    <circle cx="15.6" cy="16.3" r="9.8"/>
    <circle cx="15" cy="16.8" r="6.2"/>
    <circle cx="14.6" cy="17.1" r="2.6"/>
  </g>
  <path d="M15 17 25 6" stroke="#4a2a10" stroke-width="1.4" stroke-linecap="round"/>
</svg>
