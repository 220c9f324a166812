.premise strong { font-weight: inherit; font-style: italic }
ul { margin: 0; padding: 0; list-style: none }
li { margin: 0 }
.doors { --portrait-size: 2.9rem }
.doors li + li { border-top: 1px solid var(--rule) }

.door { display: flex; align-items: center; gap: 0.75rem; width: 100%; padding: 0.45rem 0.4rem; opacity: 1 }
.door:enabled:hover { background: var(--card-paper) }
.door:disabled { color: var(--faded) }
.door:disabled :global(.portrait) { opacity: 0.45; filter: grayscale(0.8) }
.who { display: grid; flex: none; line-height: 1.2; text-align: start }
small { color: var(--faded); font-size: 0.88rem }
.note { margin-inline-start: auto; color: var(--rust); font-size: 0.9rem; text-align: end }
.door:disabled .note { color: inherit; font-style: italic }

.host { --portrait-size: 5.5rem; display: flex; align-items: center; gap: 1rem }
.host h2 { font-size: 1.6rem }
.host p { margin: 0; color: var(--faded) }

.question {
  display: grid;
  gap: 0.15rem;
  justify-content: start;
  padding: 0.65rem 0.9rem;
  border: 1px solid var(--rule);
  border-radius: 14px 14px 14px 3px;
  background: var(--card-paper);
  line-height: 1.3;
  text-align: start;
  transition: border-color 0.15s, translate 0.15s;
}
.question:hover { border-color: var(--rust); translate: 3px 0 }
.forecast { font-size: 0.88rem }
.back { align-self: start }

.asked { color: var(--rust); font-size: 1.12rem; font-style: italic }
.outcome { display: grid; gap: 0.6rem; padding: 0.9rem 0; border-block: 1px solid var(--rule) }
.outcome ul { display: grid; gap: 0.35rem }
.outcome p { margin: 0; color: var(--faded); font-style: italic }

@media (max-width: 700px) {
  .host { --portrait-size: 3.4rem }
  .host h2 { font-size: 1.3rem }
}

@media (max-height: 780px) {
  .doors { --portrait-size: 2.4rem }
  .door { padding-block: 0.25rem }
}
