.changes { display: grid; grid-template-columns: 6.5rem 1fr; gap: 0.25rem }
.changes h3 { padding-top: 0.4rem; color: var(--muted-foreground); font-family: var(--font-sans); font-size: 0.85rem; font-weight: 600; letter-spacing: 0 }
.changes > div { display: flex; flex-wrap: wrap; gap: 0.15rem }
.changes > :global(.link) { grid-column: -2; justify-self: start; font-size: 0.85rem }
.changes .plain { --shield-width: 2.6rem; display: grid; align-content: start; justify-items: center; gap: 0.15rem; width: 4rem; padding: 0.35rem 0; border-radius: var(--radius); font-size: 0.75rem; line-height: 1.2; text-align: center }
.changes .plain:hover { background: var(--muted) }
.changes .plain[aria-pressed=true] { background: var(--selected); box-shadow: inset 0 0 0 2px var(--primary-text) }
.poor { margin-inline: 0.25rem; padding: 0.1rem; border-radius: 4px; background: var(--warning-soft); font-size: 0.65rem }

@media (width < 36rem) {
  .changes { grid-template-columns: 1fr }
  .changes .plain { width: 3.55rem; font-size: 0.7rem }
}
