<svg xmlns="http://www.w3.org/2000/svg" viewBox="0 0 32 32">
  <circle cx="16" cy="16" r="15" fill="#fbf1dc" stroke="#1d2b3a" stroke-width="2"/>
  <path d="M16 5l3.2 7.2 7.8.8-5.8 5.2 1.6 7.7L16 22l-6.8 3.9 1.6-7.7L5 13l7.8-.8z" fill="#d0362b"/>
</svg>
