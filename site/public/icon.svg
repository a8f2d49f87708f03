<svg xmlns="http://www.w3.org/2000/svg" viewBox="0 0 32 32">
  <rect width="32" height="32" rx="7" fill="#0a0e1c"/>
  <path d="M7 25 14 4a22 22 0 0 1 14 14z" fill="#ffc440"/>
  <circle cx="7" cy="25" r="3" fill="#fffaf0"/>
</svg>
