<svg xmlns="http://www.w3.org/2000/svg" viewBox="0 0 32 32">
  <rect width="32" height="32" rx="6" fill="#f8f1e0"/>
  <path d="M3 23h8v6H3zM12 17h8v12h-8zM21 8h8v21h-8z" fill="#2f8fc4"/>
  <path d="M11 11h10l-2 5h-6z" fill="#c8372d"/>
</svg>
