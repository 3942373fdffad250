<svg xmlns="http://www.w3.org/2000/svg" viewBox="0 0 32 32">
  <rect width="32" height="32" rx="8" fill="#b8402e"/>
  <path d="M7 14c2 6 4.5 9 7.5 9S22 18 25 9" fill="none" stroke="#fffdf9" stroke-width="4" stroke-linecap="round"/>
</svg>
