.dancer { stroke-linecap: round; cursor: grab }
.target { fill: transparent }
.is-picked, .dancer:hover .shadow { stroke: #fffdf0; stroke-width: 3 }
.shadow { fill: #1e3d1e33 }
.limb { fill: none; stroke-width: 6.5 }
.shoes { stroke: #43302a; stroke-width: 8 }
.blouse { fill: #fffdf6 }
.hem { fill: none; stroke: #ffffffb0; stroke-width: 2.5; stroke-dasharray: 0 5.5 }
.sash { stroke-width: 4 }
.face { fill: none; stroke: #2c1a14; stroke-width: 1.8 }
.wreath { fill: none; stroke: #4f9150; stroke-width: 5 }
.petals { fill: none; stroke: #fff6e6; stroke-width: 5; stroke-dasharray: 0 7.8 }
.tail { fill: none; stroke-width: 5; stroke-linecap: butt }
