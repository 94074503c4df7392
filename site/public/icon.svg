<svg xmlns="http://www.w3.org/2000/svg" viewBox="0 0 32 32">
  <path d="M16 2 30 9 16 16 2 9z" fill="#e2bd88"/>
  <path d="M2 9 16 16V30L2 23z" fill="#cda064"/>
  <path d="M30 9 16 16V30L30 23z" fill="#b08147"/>
</svg>
