<svg xmlns="http://www.w3.org/2000/svg" viewBox="0 0 32 32">
  <rect width="32" height="32" rx="7" fill="#0d4f57"/>
  <circle cx="16" cy="16" r="11" fill="#4f9ba8" stroke="#bfeff5" stroke-width="1.5"/>
  <path d="M9.5 15a7 7 0 0 1 5.5-5.5" fill="none" stroke="#fff" stroke-width="2.5" stroke-linecap="round"/>
</svg>
