/* On a screen that's upright, it's in the corner of the sky, which stays while the story scrolls. */
@media screen and (max-width: 1000px) and (orientation: portrait) {
  .opener { position: fixed; top: 0.4rem; right: 0.4rem; z-index: 1; padding-inline: 0.45rem; background: var(--card-paper) }

  /* The narrowest sky has room for only the words. */
  .opener :global(svg) { display: none }
}

/* Each row has room for a finger, and a long one wraps beside its stamp. */
.scene :global(.mention) { display: flex; justify-content: start; align-items: baseline; gap: 0.25rem; padding-block: 0.45rem }
.scene :global(.stamp) { flex: none; min-width: 5.8rem; font-size: 0.75rem }
