<svg xmlns="http://www.w3.org/2000/svg" viewBox="-32 -32 64 64">
  <circle r="32" fill="#7cba62"/>
  <g transform="rotate(25) scale(0.9)" stroke="#a12c1b" stroke-width="2" stroke-linejoin="round">
    <path fill="#ee5a41" d="M-25 14V-11Q-24-15-20-13Q-13-7-8-15L-3-17Q5-5 17-3Q27-1 27 9Q27 14 23 14Z"/>
    <path fill="#fff6e6" d="M-25 7H14Q13 0 17-3Q27-1 27 9Q27 14 23 14H-25Z"/>
  </g>
</svg>
