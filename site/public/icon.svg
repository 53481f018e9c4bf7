<svg xmlns="http://www.w3.org/2000/svg" viewBox="0 0 32 32">
  <path d="M2 15 21 9q9 2 9 8v13L2 27z" fill="#4a2416"/>
  <path d="m2 19 26 2.5M2 24l26 2.5" stroke="#fff3dc" stroke-width="2"/>
  <circle cx="22" cy="10" r="5" fill="#fff3dc"/>
  <circle cx="22" cy="6" r="4" fill="#c4163c"/>
</svg>
