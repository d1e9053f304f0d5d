<svg xmlns="http://www.w3.org/2000/svg" viewBox="0 0 32 32">
  <rect x="1.5" y="1.5" width="29" height="29" rx="7" fill="#ecd3a3" stroke="#5d3a1c" stroke-width="3"/>
  <circle cx="11" cy="11" r="5" fill="#b3261e"/>
  <circle cx="21" cy="21" r="4.5" fill="#fffaf0" stroke="#5d3a1c"/>
  <circle cx="21" cy="11" r="1.6" fill="#5d3a1c"/>
  <circle cx="11" cy="21" r="1.6" fill="#5d3a1c"/>
</svg>
