<svg xmlns="http://www.w3.org/2000/svg" viewBox="0 0 32 32">
  <path d="M3 17C2 9 10 4 18 5s12 6 11 13-8 10-15 9S4 23 3 17z" fill="#e9c27c" stroke="#7b4f24" stroke-width="2"/>
  <g fill="#fffaf0"><circle cx="12" cy="14" r="3.5"/><circle cx="21" cy="14" r="3.5"/></g>
  <g fill="#3a2412"><circle cx="13" cy="15" r="1.8"/><circle cx="22" cy="15" r="1.8"/></g>
</svg>
