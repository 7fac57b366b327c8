<svg xmlns="http://www.w3.org/2000/svg" viewBox="0 0 32 32">
  <rect x="1" y="1" width="30" height="30" rx="7" fill="#fffaf0" stroke="#221744" stroke-width="2"/>
  <path d="M7 8l5 3-5 2M25 8l-5 3 5 2" fill="none" stroke="#221744" stroke-width="2.2" stroke-linecap="round" stroke-linejoin="round"/>
  <ellipse cx="16" cy="21" rx="5" ry="6" fill="#c81e3a"/>
</svg>
