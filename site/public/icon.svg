<svg xmlns="http://www.w3.org/2000/svg" viewBox="-32 -32 64 64">
  <circle r="32" fill="#0c1a16"/>
  <g transform="translate(0 7)" fill="#d6f0aa" stroke="#d6f0aa">
    <path d="M0 0 -20 1M0 0 -15 -16M0 0 0 -24M0 0 15 -16M0 0 20 1" stroke-width="4"/>
    <circle r="6"/>
    <circle cx="-20" cy="1" r="5"/>
    <circle cx="-15" cy="-16" r="5"/>
    <circle cy="-24" r="5"/>
    <circle cx="15" cy="-16" r="5"/>
    <circle cx="20" cy="1" r="5"/>
  </g>
</svg>
