<svg xmlns="http://www.w3.org/2000/svg" viewBox="0 0 32 32">
  <rect width="32" height="32" rx="7" fill="#0f2349"/>
  <path d="M23 21l-3-13 10 3z" fill="#ff9ec4"/>
  <path d="M2 23a11 12 0 0 1 22 0z" fill="#2f8cf5"/>
  <path d="M6 18a2.5 2.5 0 0 0 5 0z" fill="#fdf3df"/>
</svg>
