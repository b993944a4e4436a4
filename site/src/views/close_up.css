.frame {
  flex: 1;
  min-height: 0;
  overflow: hidden auto;
  border-radius: var(--radius);
  scrollbar-width: thin;
}

.sky { background: linear-gradient(light-dark(#b9def2, #252b58), light-dark(#eef2dc, #6e5470)) }
.linen { background: var(--linen) }

/* While the plait is short, the picture runs on to the bottom of its frame. */
svg, .flat { display: block; width: 100%; max-width: 23rem; min-height: 100%; margin-inline: auto }

#close-up { overflow: visible; cursor: ew-resize; touch-action: pan-y; user-select: none }
.turner { display: flex; align-items: center; justify-content: space-between; margin-block: -0.25rem }
