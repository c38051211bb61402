<svg xmlns="http://www.w3.org/2000/svg" viewBox="0 0 32 32">
  <rect width="32" height="32" rx="3" fill="#e0a81f"/>
  <rect x="3" y="3" width="26" height="26" fill="#23479e"/>
  <g fill="#fffaf0">
    <ellipse cx="11" cy="11" rx="2" ry="7" transform="rotate(-24 11 11)"/>
    <ellipse cx="16" cy="10.5" rx="2" ry="6.5"/>
    <ellipse cx="17" cy="21" rx="7.5" ry="5" transform="rotate(18 17 21)"/>
  </g>
  <circle cx="18.5" cy="20" r="1.3" fill="#24150b"/>
</svg>
