<svg xmlns="http://www.w3.org/2000/svg" viewBox="0 0 32 32">
  <rect width="32" height="32" rx="7" fill="#24463c"/>
  <circle cx="10" cy="10" r="4.5" fill="#f0705a"/>
  <circle cx="22" cy="22" r="3.7" fill="none" stroke="#f2b94b" stroke-width="1.6"/>
  <path d="M22 18a4 4 0 0 0 0 8z" fill="#f2b94b"/>
  <path d="M19 10h6M7 22h6" stroke="#f7f2e7" stroke-width="2" stroke-linecap="round"/>
</svg>
