/* The inset leaves room for the rope, so the net keeps its size when that appears. */
.viewport { position: absolute; inset: 0.75rem 1rem; container-type: size; --rope-width: 5px; }

/* A zoomed net is cut off at its frame, so a rope marks that. It lies wholly outside, and so hides
   nothing that a drop could land in. */
.zoomed :global(.zoomable-frame) { box-shadow: 0 0 0 var(--rope-width) var(--rope), 0 0 1rem var(--rope-width) rgb(20 10 50 / 0.6); }
.zoomed :global(.zoomable-frame:not(:focus-visible)) { outline: var(--rope-width) dashed #d3a874; outline-offset: 0; }
