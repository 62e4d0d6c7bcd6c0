<svg xmlns="http://www.w3.org/2000/svg" viewBox="0 0 48 48">
  <rect width="48" height="48" rx="12" fill="#3f6b3a"/>
  <path d="M21 16c-1-6-4-9-9-8M27 16c1-6 4-9 9-8" fill="none" stroke="#f2b84b" stroke-width="3" stroke-linecap="round"/>
  <path d="M18 18c-5-2-10 0-12 4 4 2 9 1 12-1zM30 18c5-2 10 0 12 4-4 2-9 1-12-1zM21 36h6l-3 8z" fill="#e9e0c9"/>
  <path d="M24 14c5 0 8 3 8 7 0 5-3 8-3.5 13-.3 2.5-2 4-4.5 4s-4.2-1.5-4.5-4C19 29 16 26 16 21c0-4 3-7 8-7z" fill="#fffaf0"/>
  <path d="M19 23h2M27 23h2M22.5 33l1.5 1.2 1.5-1.2" fill="none" stroke="#2b3a28" stroke-width="1.6" stroke-linecap="round"/>
</svg>
