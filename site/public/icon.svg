<svg xmlns="http://www.w3.org/2000/svg" viewBox="0 0 32 32">
  <rect width="32" height="32" rx="6" fill="#17403a"/>
  <path d="M5 5h22v22H5z" fill="#f8f2e4"/>
  <path d="M5 22h22v3H5z" fill="#6d94b8"/>
  <path d="M14 11c-2-5-8-2-6 2-2 4 3 7 6 3zM18 11c2-5 8-2 6 2 2 4-3 7-6 3z" fill="#d63a22"/>
</svg>
