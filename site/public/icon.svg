<svg xmlns="http://www.w3.org/2000/svg" viewBox="0 0 32 32">
  <rect width="32" height="32" rx="7" fill="#1d6b4a"/>
  <path d="M8 14h16v5H8z" fill="#f3e2bb"/>
  <path d="M8 19h16v6H8z" fill="#d2301f"/>
  <path d="M5 8h22M8 8v15q0 2 2 2h12q2 0 2-2V8" fill="none" stroke="#fff" stroke-width="2" stroke-linecap="round"/>
</svg>
