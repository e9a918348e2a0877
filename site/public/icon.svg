<svg xmlns="http://www.w3.org/2000/svg" viewBox="0 0 32 32">
  <path d="M16 1l13 7.5v15L16 31 3 23.5v-15z" fill="#f2b544"/>
  <path d="M9 14v4M13.7 9v14M18.3 11.5v9M23 14v4" stroke="#241a10" stroke-width="2.4" stroke-linecap="round"/>
</svg>
