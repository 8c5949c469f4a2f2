<svg xmlns="http://www.w3.org/2000/svg" viewBox="0 0 32 32">
  <rect width="32" height="32" rx="7" fill="#10293b"/>
  <path d="M5 11H27M5 22H8C16 22 14 11 22 11" fill="none" stroke="#f7a823" stroke-width="3.5" stroke-linecap="round"/>
</svg>
