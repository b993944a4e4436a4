/* In dark mode, the dance is at dusk. */
.scenery {
  position: absolute;
  inset: 0;
  width: 100%;
  height: 100%;
  background: linear-gradient(light-dark(#a9d8f2, #252b58), light-dark(#fdf5dc, #d58f80) 42%);
}

.sun { fill: light-dark(#fff3b8, #fdf3d6) }
.halo { fill: light-dark(#fff8d566, #fdf3d61a) }
.cloud { fill: light-dark(#ffffffcc, #f2c7c433) }
.far-hills { fill: light-dark(#c4dfc0, #655f80) }
.near-hills { fill: light-dark(#a9d09b, #475d6a) }
.meadow { fill: light-dark(#93c470, #3a5f4c) }
.wall { fill: light-dark(#f8efdc, #9c94a3) }
.thatch { fill: light-dark(#d2ac72, #625055) }
.slate { fill: light-dark(#94a2b0, #3d415e) }
.window { fill: light-dark(#8c9aa3, #ffd98a) }
.trunk { fill: light-dark(#8a6c50, #352f35) }
.leaves { fill: light-dark(#6ba868, #2b4a45) }

.blossom {
  fill: none;
  stroke: light-dark(#fdeef0, #b9a5b8);
  stroke-width: 6;
  stroke-linecap: round;
  stroke-dasharray: 0 23 0 17;
}
