<svg xmlns="http://www.w3.org/2000/svg" viewBox="0 0 32 32">
  <rect width="32" height="32" rx="7" fill="#070914"/>
  <path d="M 26.4 10 A 12 12 0 1 0 16 28 Z" fill="#ffd682"/>
</svg>
