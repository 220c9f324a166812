ul, li { margin: 0; padding: 0; list-style: none }
ul { margin-top: -0.4rem }
.mention { display: block; width: 100%; min-height: 0; padding: 0.2rem 0; text-align: start }
.mention:hover { color: var(--rust) }

/* A long row wraps beside its stamp. */
.roomy .mention { display: flex; justify-content: start; align-items: baseline; gap: 0.25rem; padding-block: 0.45rem }
.roomy .stamp { flex: none; min-width: 5.8rem; font-size: 0.75rem }
