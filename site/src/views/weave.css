.weave { stroke-linejoin: round }

/* This closes the hairline between one piece of a ribbon and the next. */
.cloth { stroke-width: 0.4 }
.edges { fill: none; stroke-width: 0.5 }
.shadow { fill: none; stroke: #1c10242e; stroke-width: 2.4 }
