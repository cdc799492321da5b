.cloth { display: block; width: 100%; aspect-ratio: 1 }
.area { stroke: none }
.line { fill: none; stroke-linecap: round; stroke-linejoin: round }
