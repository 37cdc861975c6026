<svg xmlns="http://www.w3.org/2000/svg" viewBox="-16 -16 32 32">
  <circle r="16" fill="#151b2e"/>
  <path d="M0 0V-16A16 16 0 0 1 15.2 5.05Z" fill="#f4694b"/>
</svg>
