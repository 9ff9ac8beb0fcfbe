<svg xmlns="http://www.w3.org/2000/svg" viewBox="0 0 32 32">
  <rect width="32" height="32" rx="7" fill="#101b33"/>
  <path d="M7 23 16 18 25 9" fill="none" stroke="#ffc247" stroke-width="2.5"/>
  <g fill="#ffc247"><circle cx="7" cy="23" r="3"/><circle cx="16" cy="18" r="3"/></g>
  <circle cx="25" cy="9" r="4" fill="#fff"/>
</svg>
