<svg xmlns="http://www.w3.org/2000/svg" viewBox="0 0 32 32">
  <rect width="32" height="32" rx="7" fill="#111a30"/>
  <g fill="none" stroke="#ffd21f" stroke-width="2.4" stroke-linecap="round" stroke-linejoin="round">
    <circle cx="8.5" cy="21.5" r="4.5"/>
    <circle cx="23.5" cy="21.5" r="4.5"/>
    <path d="M16 22v-5l-4-3 6-4 3 4h3"/>
    <circle cx="21" cy="6.5" r="1"/>
  </g>
</svg>
