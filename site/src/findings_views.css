.verdict, .pinned {
  --tone: var(--destructive);
  display: flex;
  flex-wrap: wrap;
  align-items: center;
  gap: 0.75rem 1rem;
  padding: 1rem 1.25rem;
  border-radius: var(--radius);
  background: var(--destructive-soft);
}

:is(.verdict, .pinned).is-clear { --tone: var(--success); background: var(--success-soft) }
:is(.verdict, .pinned).is-unknown { --tone: var(--muted-foreground); background: var(--muted) }
.verdict > :global(svg) { flex: none; width: 2.25rem; height: 2.25rem; color: var(--tone) }
.verdict > div { flex: 1 1 12rem }
.verdict strong { color: var(--tone); font-family: var(--font-heading); font-size: 1.4rem }

/* It stops just under the shell's bar. */
.pinned { position: sticky; top: 3.65rem; z-index: 1; flex-wrap: nowrap; gap: 0.5rem; padding: 0.5rem 0.75rem; box-shadow: 0 0 0 0.4rem var(--card); color: var(--tone); font-family: var(--font-heading); font-size: 1.15rem }

/* From this width, the workbench has the verdict beside the designer. */
@media (width >= 56rem) {
  .pinned { display: none }
}

.rivals, .features { margin: 0; padding: 0; list-style: none }
.rivals > li { --shield-width: 3.75rem; display: flex; align-items: center; gap: 1rem; margin: 0; padding-block: 0.8rem; border-bottom: 1px solid var(--border) }
.rivals > li:first-child { padding-top: 0 }
.about { display: grid; flex: 1; gap: 0.4rem; min-width: 0 }
.about > p { margin: 0; display: flex; flex-wrap: wrap; align-items: baseline; gap: 0 0.6rem; overflow-wrap: anywhere }
.about a { color: inherit; font-family: var(--font-heading); font-size: 1.15rem; font-weight: 600; text-decoration: none }
.about a:hover { text-decoration: underline }
.about small { color: var(--muted-foreground) }

.features { display: flex; flex-wrap: wrap; gap: 0.25rem }
.features li { margin: 0; padding: 0.2rem 0.5rem; border: 1px solid transparent; border-radius: 4px; background: var(--muted); color: var(--muted-foreground); font-size: 0.85rem; line-height: 1.25 }
.features small { display: block; font-size: 0.7rem }
.features .differs { border-color: var(--warning-mark); background: var(--warning-soft); color: var(--foreground); font-weight: 600 }
.features .differs small { font-weight: normal }

.tally { flex: none; width: 4.5rem; color: var(--muted-foreground); font-size: 0.8rem; text-align: center }
.tally strong { display: block; color: var(--foreground); font-family: var(--font-heading); font-size: 1.9rem; line-height: 1 }

@media (width < 36rem) {
  .rivals > li { --shield-width: 2.75rem; align-items: start; gap: 0.6rem }
}
