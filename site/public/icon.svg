<svg xmlns="http://www.w3.org/2000/svg" viewBox="0 0 32 32" fill="none" stroke-linecap="round">
  <rect width="32" height="32" rx="7" fill="#18263a"/>
  <path d="M9 22Q17 -8 26 18" stroke="#6fd0fb" stroke-width="3"/>
  <path d="M5 25H27" stroke="#cd7540" stroke-width="6"/>
</svg>
