<svg xmlns="http://www.w3.org/2000/svg" viewBox="-16 -16 32 32">
  <circle r="16" fill="#1d1a17"/>
  <g fill="none" stroke-width="8" stroke-dasharray="19 63">
    <circle r="10" stroke="#b694fa" transform="rotate(-90)"/>
    <circle r="10" stroke="#2cc9b7" transform="rotate(30)"/>
    <circle r="10" stroke="#edb93c" transform="rotate(150)"/>
  </g>
</svg>
