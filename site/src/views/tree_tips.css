/* The next tap or swipe goes through to the tree. */
:global(#tapped-tip) { pointer-events: none }

:global(.displaced-tip) { display: none }
