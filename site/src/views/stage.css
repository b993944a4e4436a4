.stage { position: relative; grid-area: stage; min-height: 0; overflow: hidden }

/* It has a layer of its own, so that the scenery isn't painted again for each frame. */
#green { position: absolute; inset: 0; width: 100%; height: 100%; will-change: transform }
#green { touch-action: none; user-select: none; cursor: ew-resize }
#green.is-held { cursor: grabbing }
#green:focus { outline: none }
#green:focus-visible { outline: 3px solid var(--ring); outline-offset: -3px }
