<svg xmlns="http://www.w3.org/2000/svg" viewBox="0 0 32 32">
  <rect x="10" y="20" width="12" height="11" rx="1" fill="#625d52"/>
  <circle cx="16" cy="14" r="13" fill="#b92d1a"/>
  <circle cx="16" cy="14" r="3.5" fill="#faf6ea"/>
</svg>
