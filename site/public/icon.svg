<svg xmlns="http://www.w3.org/2000/svg" viewBox="0 0 32 32">
  <rect width="32" height="32" rx="7" fill="#b5432a"/>
  <g fill="#fdf3df">
    <ellipse cx="16" cy="23" rx="6" ry="6.5"/>
    <ellipse cx="8" cy="15" rx="2.4" ry="7" transform="rotate(-42 8 15)"/>
    <ellipse cx="24" cy="15" rx="2.4" ry="7" transform="rotate(42 24 15)"/>
  </g>
  <path d="M14 17 11 4M12.5 10 8 7M18 17 21 4M19.5 10 24 7" fill="none" stroke="#ffcf6b" stroke-width="2" stroke-linecap="round"/>
</svg>
