/* On a screen that's upright, it's in the corner of the sky, which stays while the story scrolls.
   This has to agree with the size at which style.css puts the sky on top. */
@media screen and (max-width: 1000px) and (orientation: portrait) {
  .opener { position: fixed; top: 0.4rem; right: 0.4rem; z-index: 1; padding-inline: 0.45rem; background: var(--card-paper) }

  /* The narrowest sky has room for only the words. */
  .opener :global(svg) { display: none }
}
