figure { margin: 0 }
figure svg { display: block; width: 100%; border-radius: 8px }
rect { opacity: 0.3 }
.go { fill: var(--go) }
.stay { fill: var(--stay) }
text { fill: var(--faded); font: 700 11px var(--font-label); letter-spacing: 0.08em; text-transform: uppercase }
polyline { fill: none; stroke: currentColor; stroke-width: 3; stroke-linecap: round; stroke-linejoin: round }
polyline.lived { stroke-width: 7; opacity: 0.35 }
.lived { color: var(--faded) }
.shuffled { color: var(--rust) }

figcaption { display: flex; gap: 1.2rem; margin-top: 0.4rem; font-size: 0.9rem }
figcaption span::before { content: "━ " }

/* This has room for two lines, so that the buttons below it keep still. */
.progress { min-height: 2lh; font-style: italic }

/* In forced colors, one line is broad and faint and the other is thin, in the chart and in its key. */
@media (forced-colors: active) {
  text { fill: CanvasText }
  .lived, .shuffled { color: CanvasText }
  polyline.lived { opacity: 0.5 }
  figcaption span::before {
    content: "";
    display: inline-block;
    width: 2rem;
    margin-inline-end: 0.4rem;
    border-top: 3px solid;
    vertical-align: middle;
  }
  figcaption .lived::before { border-top-width: 7px; opacity: 0.5 }
}
