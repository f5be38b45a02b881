<svg xmlns="http://www.w3.org/2000/svg" viewBox="-16 -16 32 32" fill="none" stroke-width="2.5">
  <circle r="14.5" fill="#fdf3dd" stroke="#94602f"/>
  <ellipse rx="5" ry="10" stroke="#e8892e" transform="rotate(-40)"/>
  <ellipse rx="5" ry="10" stroke="#34406e" transform="rotate(40)"/>
</svg>
