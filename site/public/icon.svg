<svg xmlns="http://www.w3.org/2000/svg" viewBox="0 0 32 32">
  <g transform="rotate(35 16 16)">
    <ellipse cx="16" cy="16" rx="11" ry="15" fill="#a4401f"/>
    <path d="M16 2c-5 9 5 17 0 28" fill="none" stroke="#f8ecd4" stroke-width="2.5"/>
  </g>
</svg>
