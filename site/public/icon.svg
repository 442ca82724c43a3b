<svg xmlns="http://www.w3.org/2000/svg" viewBox="0 0 32 32">
  <rect width="32" height="32" rx="7" fill="#100e16"/>
  <path d="M13 11h6l7 17H6z" fill="#f5a524"/>
  <rect x="12" y="3" width="8" height="7" rx="2" fill="#fff"/>
</svg>
