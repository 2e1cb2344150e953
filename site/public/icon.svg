<svg xmlns="http://www.w3.org/2000/svg" viewBox="0 0 32 32">
  <rect width="32" height="32" rx="8" fill="#2b2153"/>
  <path d="M7 11h18M7 11h3q3 0 3 3v4q0 3 3 3h9" fill="none" stroke="#b9a8ff" stroke-width="2.5"/>
  <circle cx="7" cy="11" r="3" fill="#b9a8ff"/>
  <circle cx="23" cy="11" r="4.2" fill="#3ddc97"/>
  <circle cx="23" cy="21" r="4.2" fill="#ff6b6b"/>
</svg>
