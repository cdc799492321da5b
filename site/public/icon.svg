<svg xmlns="http://www.w3.org/2000/svg" viewBox="-16 -16 32 32">
  <rect x="-16" y="-16" width="32" height="32" rx="6" fill="#17245a"/>
  <g fill="none" stroke="#f0b51c" stroke-width="2.6"><circle r="2.5"/><circle r="7"/><circle r="11.5"/></g>
</svg>
