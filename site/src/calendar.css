p { display: flex; justify-content: space-between; align-items: baseline; margin: 0 0 0.35rem }
.left { color: var(--faded); font-size: 0.9rem }
ol { display: flex; gap: 0.6rem; margin: 0; padding: 0; list-style: none }
li { display: flex; flex: 3; gap: 2px; margin: 0 }
li:last-child { flex: 2 }
i { flex: 1; height: 6px; border-radius: 3px; background: var(--rule); transition: background 0.5s }
.spent { background: var(--ink) }
.current { background: var(--rust) }

/* A mark to come is hollow, a spent one is filled, and the current one is twice as tall. */
@media (forced-colors: active) {
  i { border: 1px solid CanvasText; transition: none }
  .spent { background: CanvasText }
  .current { height: 12px; margin-block: -3px; border-color: Highlight; background: Highlight }
}
