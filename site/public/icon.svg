<svg xmlns="http://www.w3.org/2000/svg" viewBox="-16 -16 32 32">
  <path d="M0 0 -15 0 -7.5 -13 7.5 -13Z" fill="#f25c72"/>
  <path d="M0 0 7.5 -13 15 0 7.5 13Z" fill="#f7b32b"/>
  <path d="M0 0 7.5 13 -7.5 13 -15 0Z" fill="#2f86ec"/>
</svg>
