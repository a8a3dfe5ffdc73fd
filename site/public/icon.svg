<svg xmlns="http://www.w3.org/2000/svg" viewBox="0 0 32 32" fill="none" stroke="#b8281f" stroke-width="3">
  <circle cx="16" cy="16" r="14" fill="#fffaf0"/>
  <path d="m9 16 5 5 9-10" stroke-linecap="round" stroke-linejoin="round"/>
</svg>
