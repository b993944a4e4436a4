.ribbon { pointer-events: none }
.targets { fill: none; stroke-width: 16; pointer-events: all; cursor: pointer }

@media (pointer: coarse) {
  .targets { stroke-width: 44 }
}
