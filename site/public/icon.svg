<svg xmlns="http://www.w3.org/2000/svg" viewBox="0 0 32 32">
  <rect width="32" height="32" rx="6" fill="#303a78"/>
  <circle cx="16" cy="22" r="8" fill="#fffdf8"/>
  <circle cx="16" cy="9" r="6" fill="#fffdf8"/>
  <path d="M10 13h12v4h-8v6h-4Z" fill="#d2493f"/>
  <path d="m17 8 9 1.5-9 1.5Z" fill="#ee8434"/>
</svg>
