ul, li { margin: 0; padding: 0; list-style: none }
ul { margin-top: -0.4rem }
.mention { display: block; width: 100%; min-height: 0; padding: 0.2rem 0; text-align: start }
.mention:hover { color: var(--rust) }
.source { --portrait-size: 3rem; display: flex; gap: 0.8rem }
.source p { margin: 0; color: var(--faded); font-size: 0.98rem; line-height: 1.4 }
