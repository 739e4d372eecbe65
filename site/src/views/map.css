#map {
  display: block;
  width: 100%;
  user-select: none;
  touch-action: none;
  cursor: crosshair;
  outline-offset: -3px;
}

#map[data-tool="adjust"] { cursor: default }

/* A shape that's redrawn under the pointer mustn't take the drag with it. */
#map :global(*) { pointer-events: none }
#map:focus:not(:focus-visible) { outline: none }

.frame { position: relative }

output {
  position: absolute;
  top: 0.5rem;
  left: 0.5rem;
  padding: 0.15rem 0.6rem;
  border-radius: 1rem;
  background: rgb(20 30 42 / 0.8);
  color: #fff;
  font-size: 0.8rem;
  font-variant-numeric: tabular-nums;
  pointer-events: none;
}

@media print {
  output, .frame :global(button) { display: none }

  /* Paper gets the whole map. The zoom is an inline style, which stays for the screen. */
  .frame :global(.zoomable-picture) {
    scale: none !important;
    translate: none !important;
    transition: none !important;
  }
}
