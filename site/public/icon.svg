<svg xmlns="http://www.w3.org/2000/svg" viewBox="0 0 32 32">
  <rect width="32" height="32" rx="7" fill="#0e2f45"/>
  <rect x="4" y="8" width="17" height="6" rx="2" fill="#5ed6c4"/>
  <rect x="11" y="18" width="17" height="6" rx="2" fill="#ff9ec7"/>
  <path d="M16 3v26" stroke="#fff" stroke-width="2"/>
</svg>
