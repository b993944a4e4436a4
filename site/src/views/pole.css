.wood { fill: #f6ead0 }
.gilt { fill: #eab636 }
.garland { fill: none; stroke: #3f8248; stroke-width: 13 }

/* Five round dashes make five petals. */
.bloom { fill: none; stroke-width: 5.5; stroke-linecap: round; stroke-dasharray: 0 4.52 }
