.source { --portrait-size: 3rem; display: flex; gap: 0.8rem }
.source p { margin: 0; color: var(--faded); font-size: 0.98rem; line-height: 1.4 }
