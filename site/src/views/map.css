#map { display: block; width: 100%; user-select: none; touch-action: none; cursor: crosshair; outline-offset: -3px }
#map[data-tool="adjust"] { cursor: default }

/* A shape that's redrawn under the pointer mustn't take the drag with it. */
#map :global(*) { pointer-events: none }
