.lawn { fill: light-dark(#a9d47f, #4d7757) }
.stripe { fill: none; stroke: light-dark(#b3db8a, #547f5c); stroke-width: 68 }
.bed { fill: light-dark(#4f9150, #28493a) }
.daisies { stroke: light-dark(#fffdf0, #a9bda6); stroke-width: 4.5; stroke-linecap: round }
.flowers { stroke-width: 8; stroke-linecap: round }
.reach { fill: none; stroke-width: 2px; stroke-dasharray: 7 6; vector-effect: non-scaling-stroke }
