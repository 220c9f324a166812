.attic {
  position: relative;
  container-type: inline-size;
  background: radial-gradient(ellipse at top, #2b3454, var(--night) 70%);
  color: var(--silk);
}
.attic :global(.zoomable-frame) { border: 0; border-radius: 0; background: none }
.attic :global(.zoomable-buttons > button) { border-color: #4b5573; background: #232b47; color: var(--silk) }

/* The web is twice as wide as it's high, so this keeps it to two thirds of the window's height. */
.hanging { width: 100cqw; padding: 0 max(0px, 50cqw - 64dvh) 1.2rem }

/* A small web has no room for its key, and the zoom buttons go in its emptiest corner. */
footer { display: none; position: absolute; bottom: 0.6rem; left: 1rem; pointer-events: none }
.attic :global(.zoomable-buttons) { inset: auto auto 0.3rem 0.3rem }

/* This has to agree with `large_screen` in attic.stet, and window_shapes.tests checks that it does. */
@media (width > 700px) and (height > 480px) {
  .hanging { padding-bottom: 1.6rem }

  /* Beside the story, the web can be small even on a large screen. */
  @container (width > 35rem) {
    footer { display: block }
    .attic :global(.zoomable-buttons) { inset: revert-layer }
  }
}

/* The smallest web has no empty corner, so the buttons go below it. */
@container (max-width: 18rem) {
  .hanging { padding-bottom: 2.6rem }
}
