/* The stripes of an airmail envelope show through a clear border. */
.letter {
  display: grid;
  gap: 0.55rem;
  margin-inline: -0.6rem;
  padding: 1rem 1.1rem;
  border: 6px solid transparent;
  background:
    linear-gradient(#fffdf7 0 0) padding-box,
    repeating-linear-gradient(-45deg, #c2452d 0 12px, #fffdf7 0 20px, #2f5596 0 32px, #fffdf7 0 40px) border-box;
  box-shadow: 0 3px 14px #4a38142e;
  color: #22325c;
}
.letter p { margin: 0; font-style: italic; line-height: 1.32; animation: ink 0.9s backwards }
.dateline { font-size: 0.9rem; text-align: end }
.signature { font-size: 1.45rem; text-align: end; rotate: -3deg }
.chosen { background: #ffe9b8 }

@keyframes ink { from { opacity: 0; filter: blur(2px) } }

/* Left to itself, the browser would put a plate of the page's color behind the words. */
@media screen and (forced-colors: active) {
  .chosen { forced-color-adjust: none; outline-color: CanvasText; background: Highlight; color: HighlightText }
}

@media print {
  .letter { margin: 0; border: 0; background: none; box-shadow: none }
  .signature { justify-self: end }
  .sentence { background: none; outline: none }

  /* This overrides the animation without stopping it, so it won't start over after printing. */
  .letter p { opacity: 1 !important; filter: none !important }
}
