@import "stet/look";

@palette { color: #a8431f; gray: warm }

:root {
  --font-sans: "Iowan Old Style", "Palatino Linotype", Palatino, Georgia, "Liberation Serif", serif;
  --font-heading: var(--font-sans);
  --font-label: system-ui, "Liberation Sans", sans-serif;
  --font-size: 1.06rem;

  --paper: #f6eedd;
  --card-paper: #fffaf0;
  --rule: #dccfb4;
  --ink: #2a2622;
  --faded: #6d6354;
  --rust: #a8431f;

  --night: #171d30;
  --silk: #c9d2ec;
  --stay: #f4b95f;
  --go: #7fd6cf;
  --doubt: #c3a8f5;
  --strike: #ff8a70;
}

dialog { background: var(--paper); color: var(--ink) }
button.ghost:hover { background: var(--card-paper) }
body { background: var(--night) }

.game { display: grid; grid-template-columns: clamp(22rem, 29vw, 30rem) minmax(0, 1fr); height: 100dvh }
.journal {
  display: flex;
  flex-direction: column;
  gap: 1.1rem;
  padding: 1.5rem 1.75rem 1rem;
  overflow-y: auto;
  background: var(--paper);
  color: var(--ink);
}
.journal h1 { margin: 0; font-size: 1.8rem; font-style: italic; font-weight: 400; line-height: 1.1 }
.menu { display: flex; flex-wrap: wrap; justify-content: space-between; margin: auto -0.6rem 0 }

.stage { display: grid; grid-template: minmax(0, 1fr) auto / minmax(0, 1fr); min-height: 0 }

.scene { display: flex; flex-direction: column; gap: 0.8rem; animation: arrive 0.35s ease-out }
.scene > p { margin: 0; line-height: 1.45 }
.scene button:not(.plain, .ghost, .primary) { border: 1px solid var(--rule); background: var(--card-paper) }
.scene h2 { margin: 0; font-size: 1.25rem; outline: none }
.scene h3 {
  margin: 0.4rem 0 0;
  color: var(--faded);
  font: 600 0.7rem var(--font-label);
  letter-spacing: 0.09em;
  text-transform: uppercase;
}

/* A status in a word, as if from the postmaster's rubber stamp. */
.stamp {
  display: inline-block;
  min-width: 5.3rem;
  margin-inline-end: 0.3rem;
  padding: 0.15rem 0.3rem;
  border: 1px solid;
  border-radius: 3px;
  font: 700 0.64rem var(--font-label);
  letter-spacing: 0.07em;
  text-align: center;
  text-transform: uppercase;
  vertical-align: 0.12em;
}
.stamp.new { border-color: var(--ink); background: var(--ink); color: var(--paper) }
.stamp.standing { color: #25683f }
.stamp.defeated { color: #b03218 }
.stamp.in_doubt { border-style: dashed; color: #6842b0 }

@keyframes arrive { from { opacity: 0; translate: 0 6px } }

/* On a screen that's upright, the roof and the web stay at the top while the story scrolls. The same
   size is in her_reasons.css, and window_shapes.tests checks that the two agree. */
@media (max-width: 1000px) and (orientation: portrait) {
  :root { --font-size: 1rem }
  .game { grid-template: auto minmax(0, 1fr) / minmax(0, 1fr) }
  .stage { grid-row: 1; grid-template-rows: 19dvh auto }
  .journal { gap: 0.7rem; padding: 0.8rem max(1.1rem, 50vw - 17rem) }
  .journal h1 { font-size: 1.35rem }
}

/* A magnified page has no room for the web beside the story or above it, so the web follows it. */
@media (max-width: 35rem) and (orientation: landscape) {
  .game { grid-template-columns: minmax(0, 1fr); height: auto }
  .stage { grid-template-rows: 35dvh auto }
  .journal { padding-inline: 1.1rem }
}

@media (prefers-reduced-motion: reduce) {
  *, ::before, ::after { animation: none !important; transition: none !important }
}

/* While the letter is showing, paper gets only that, and the boxes round it grow to hold it. */
@media print {
  :has(.letter) { display: block; height: auto; padding: 0; overflow: visible; background: white }
  :has(.letter) > :not(.letter, :has(.letter)) { display: none }

  /* The scene may still be fading in. */
  .scene:has(.letter) { opacity: 1 !important; translate: none !important }
}
