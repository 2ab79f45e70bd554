<svg xmlns="http://www.w3.org/2000/svg" viewBox="0 0 32 32">
  <rect x="4" y="5" width="25" height="18" rx="3" fill="#e3a455" transform="rotate(9 16 16)"/>
  <rect x="2" y="9" width="26" height="19" rx="3" fill="#17665c"/>
  <path d="M7 16h16M7 21h9" stroke="#fff" stroke-width="2" stroke-linecap="round"/>
</svg>
