/* Sizes are in cqw, so that the cards grow and shrink with the drawing behind them. */
.web { position: relative; width: 100%; container-type: inline-size }
.web > svg { display: block; width: 100%; overflow: visible; fill: none; stroke-linecap: round }

.silk { stroke: var(--silk); stroke-width: 0.8; opacity: 0.11 }
.hub { fill: #d9894a }
.loose { stroke: var(--silk); opacity: 0.35 }

.tether { stroke: currentColor; transition: color 0.4s; animation: appear 0.6s }
.tether.stay { color: var(--stay) }
.tether.go { color: var(--go) }

.objection { color: var(--strike); transition: color 0.4s; animation: appear 0.6s }
.objection path { stroke: currentColor; stroke-width: 2 }
.objection polygon { fill: currentColor }

:is(.tether, .objection).defeated { color: #66708f; stroke-dasharray: 0.5 7 }
:is(.tether, .objection).in_doubt {
  color: var(--doubt);
  stroke-dasharray: 5 7;
  animation: circulate 1.2s linear 10;
}

.reason, .knot { position: absolute; min-height: 0; translate: -50% -50%; animation: hang 0.5s ease-out }
.reason, .swatch { --tint: var(--card-paper); border: 1.5px solid var(--tint); background: var(--tint) }

.reason {
  display: grid;
  place-content: center;
  padding: 0 0.35cqw;
  border-radius: 0.7cqw;
  color: var(--ink);
  font: 400 1.4cqw / 1.08 var(--font-sans);
  text-align: center;
  white-space: normal;
  transition: background 0.4s, color 0.4s, border-color 0.4s, rotate 0.4s;
}
.reason[data-pull="stay"] { --tint: var(--stay) }
.reason[data-pull="go"] { --tint: var(--go) }
.reason.lit { box-shadow: 0 0 0 0.2cqw var(--night), 0 0 0 0.4cqw #ffe9b8, 0 0 2.2cqw 0.3cqw #ffe9b880 }
.reason:focus-visible { outline: 2px solid white; outline-offset: 3px }

:is(.reason, .swatch).defeated { border-color: #4b5573; background: #1d243a; color: #b4bcd4 }
:is(.reason, .swatch).in_doubt { border: 1.5px dashed var(--doubt); background: #372e5c; color: #eadfff }
.reason.defeated { rotate: -3deg }
.reason.defeated .label { text-decoration: line-through 1px #ff8a7080 }
.reason.in_doubt .label { font-style: italic }

.weight {
  position: absolute;
  bottom: calc(100% - 0.4cqw);
  left: 50%;
  translate: -50%;
  padding: 0.25cqw 0.7cqw;
  border: 1px solid;
  border-radius: 1cqw;
  background: var(--night);
  color: var(--tint);
  font: 700 0.95cqw / 1 var(--font-label);
  letter-spacing: 0.08em;
  text-transform: uppercase;
  white-space: nowrap;
}
.reason:not(.standing) .weight { color: inherit }

.knot { width: 4.6cqw; height: 4.6cqw; padding: 0; border-radius: 50%; transition: scale 0.15s, opacity 0.5s }
.knot:hover { scale: 1.12 }
.knot:focus-visible { outline: 2px solid white }
.knot[aria-disabled="true"] { opacity: 0.35; filter: grayscale(0.8) }
.mark {
  position: absolute;
  right: -0.4cqw;
  bottom: -0.2cqw;
  width: 1.8cqw;
  border-radius: 50%;
  background: var(--card-paper);
  color: var(--ink);
  font: 700 1.2cqw / 1.8cqw var(--font-label);
  text-align: center;
}

.legend { display: flex; flex-wrap: wrap; gap: 0.2rem 1rem; margin: 0; padding: 0; font: 0.78rem var(--font-label) }
.legend li { display: flex; align-items: center; gap: 0.35rem; margin: 0 }
.legend b { color: var(--strike) }
.hint { opacity: 0.7 }
.swatch { width: 1.1rem; height: 0.75rem; border-radius: 3px }

@container (max-width: 720px) {
  .legend .hint { display: none }
}

/* Forced colors take away shadows and fills, so these are drawn with lines. */
@media (forced-colors: active) {
  /* The card's own border still gives its status, and its outline still shows the focus. */
  .reason.lit::before {
    content: "";
    position: absolute;
    inset: calc(-0.5cqw - 3px);
    border: calc(0.4cqw + 1px) solid Highlight;
    border-radius: 1.2cqw;
  }
  .reason.lit:focus-visible { outline-offset: calc(0.5cqw + 3px) }

  /* It's tilted and struck through, like its cards. */
  .swatch.defeated { display: grid; align-items: center; rotate: -3deg }
  .swatch.defeated::before { content: ""; margin-inline: 1px; border-top: 2px solid }
}

@keyframes appear { from { opacity: 0 } }
@keyframes hang { from { opacity: 0; scale: 0.5 } 70% { scale: 1.08 } }
@keyframes circulate { to { stroke-dashoffset: -12 } }
