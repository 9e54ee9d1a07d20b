<svg xmlns="http://www.w3.org/2000/svg" viewBox="0 0 32 32">
  <path d="M22 11h2a5 5 0 0 1 0 10h-2" fill="none" stroke="#2f4fc4" stroke-width="3"/>
  <path d="M3 5h20v18a5 5 0 0 1-5 5H8a5 5 0 0 1-5-5z" fill="#2f4fc4"/>
  <path d="M10 11v11M16 11v11" stroke="#fff" stroke-width="3"/>
</svg>
