.designer { display: grid; gap: 0.85rem }
fieldset { display: block; min-width: 0; margin: 0; padding: 0; border: 0 }
legend { float: inline-start; margin-bottom: 0.3rem; padding: 0; font-size: 0.9rem; font-weight: 600 }
legend span { margin-inline-start: 0.5rem; color: var(--muted-foreground); font-weight: normal }
.keep { float: inline-end; display: flex; align-items: center; gap: 0.4rem; margin-block: -0.3rem 0; padding: 0.3rem 0 0.3rem 0.75rem; color: var(--muted-foreground); font-size: 0.9rem; font-weight: normal; cursor: pointer }
.keep:has(:checked) { color: var(--primary-text); font-weight: 600 }
.choices { clear: both; display: grid; grid-template-columns: repeat(7, 1fr); gap: 0.3rem }
.remarks { grid-column: 1 / -1 }
.remarks:not(:has(p)) { position: absolute }
.remarks p { margin: 0; color: var(--primary-text); font-size: 0.85rem }

.choice {
  --shield-width: 1.65rem;
  position: relative;
  display: grid;
  grid-template-columns: 1fr;
  place-content: center;
  place-items: center;
  height: 2.7rem;
  border: 1px solid var(--border);
  border-radius: var(--radius);
  font-family: var(--font-heading);
  font-size: 1.25rem;
}

.choice:hover { background: var(--muted) }
.choice:has(:checked) { border-color: var(--primary-text); box-shadow: 0 0 0 1px var(--primary-text); background: var(--selected) }
.choice:has(:disabled) { background: linear-gradient(to top right, transparent calc(50% - 1px), var(--muted-foreground) 50%, transparent calc(50% + 1px)) }
.choice:has(:disabled) .swatch { opacity: 0.4 }
.choice:has(:focus-visible) { outline: 2px solid var(--ring); outline-offset: 3px }

/* The radio button covers its tile, unseen, so that the keyboard and screen readers work as usual. */
.choice input { position: absolute; inset: 0; width: 100%; height: 100%; margin: 0; opacity: 0; cursor: pointer }
.choice input:disabled { cursor: not-allowed }
.swatch { width: 1.7rem; height: 1.7rem; border-radius: 50%; box-shadow: inset 0 0 0 1px #8889 }
.figure { width: 2rem; height: 2rem; fill: currentColor; fill-rule: evenodd; stroke: var(--card); stroke-width: 2 }
