.fate, .reckoning { display: grid; gap: 0.4rem; padding-top: 0.5rem; border-top: 1px solid var(--rule) }
p { margin: 0; line-height: 1.45 }
.motive { color: var(--rust); font-style: italic }
dl { display: grid; grid-template-columns: 1fr 1fr; gap: 0.4rem; margin: 0 0 0.2rem }
dt { color: var(--faded); font-size: 0.9rem; font-weight: 400 }
dd { margin: 0 }
.unheard { border-style: dotted; color: var(--faded) }
.reckoning { padding-top: 0.9rem; font-size: 1.12rem }
.pulls { font-weight: 700 }
