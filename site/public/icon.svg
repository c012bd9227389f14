<svg xmlns="http://www.w3.org/2000/svg" viewBox="0 0 100 100" stroke="#38271d" stroke-width="6" stroke-linejoin="round">
  <path fill="none" d="M34 30V14h32v16"/>
  <rect fill="#cf4530" x="6" y="29" width="88" height="60" rx="10"/>
  <path fill="#f5bd3c" d="M28 76a22 26 0 0 1 44 0z"/>
</svg>
