<svg xmlns="http://www.w3.org/2000/svg" viewBox="0 0 32 32">
  <circle cx="16" cy="16" r="14" fill="#fffaf0" stroke="#c8402a" stroke-width="3.5"/>
  <rect x="7" y="11" width="18" height="10" rx="5" fill="#f5854f"/>
  <path d="M12 12l-2 7M17 12l-2.3 8M22 12.5l-2.2 7.5" stroke="#ffe3cf" stroke-width="1.3"/>
</svg>
