<svg xmlns="http://www.w3.org/2000/svg" viewBox="0 0 32 32">
  <rect width="32" height="32" fill="#ffd93b"/>
  <path d="M3 12h22l7 14v6H13z" fill="#3358d4"/>
  <path d="M3 12Q14 0 25 12Q14 24 3 12" fill="#43a825"/>
</svg>
