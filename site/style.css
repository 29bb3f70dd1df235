@import "stet/look";

@palette { color: #8c1d2f; gray: warm }

:root {
  --font-heading: "Iowan Old Style", "Palatino Linotype", Palatino, Georgia, "Liberation Serif", serif;
  --radius: 6px;
}

h1 { font-size: 2.1rem; line-height: 1.15 }
h2 { font-family: var(--font-heading); font-size: 1.35rem }
.brand { font-family: var(--font-heading); font-size: 1.2rem; white-space: nowrap }

.me { display: flex; align-items: center; gap: 0.5rem; color: inherit; line-height: 1.15; text-decoration: none }
.me small { display: block; color: var(--muted-foreground) }

/* The office has five links, which leave no room for names on a tablet. */
@media (40rem <= width < 68rem) {
  .brand span, .me > .wide-only { display: none }
}

/* A main column, and a narrower one beside it when there's room. */
.with-aside { display: grid; gap: 2rem; align-items: start; grid-template-columns: minmax(0, 1fr) }
@media (width >= 60rem) {
  .with-aside { grid-template-columns: minmax(0, 1fr) 24rem }
}

/* The designer, with what it's for beside it. */
.workbench { display: grid; gap: 2rem; align-items: start; grid-template-columns: minmax(0, 1fr) }
.workbench > .stack { --gap: 1.5rem }
@media (width >= 56rem) {
  .workbench { grid-template-columns: 25rem minmax(0, 1fr) }
  .dossier { grid-template-rows: auto 1fr }
  .dossier > .beside { grid-row: span 2 }
}

/* So that a choice which takes the focus isn't left under the pinned verdict. */
@media (width < 56rem) {
  :root:has(.designer) { scroll-padding-top: 7.5rem }
}

form > :is(p, ul) { max-width: none; margin-block: 0 }
.centered { justify-content: center }
.short { max-width: 28rem }

/* Shields */
.shield { display: block; flex: none; width: var(--shield-width, 3rem); height: auto }
.shield-clip { position: absolute; width: 0; height: 0 }
.shield .shaded { clip-path: url(#shield-clip) }
.shield .edge { fill: none; stroke: var(--muted-foreground); stroke-width: 1.5 }
.emblem { fill-rule: evenodd; stroke: #1d1c21; stroke-width: 2; stroke-linejoin: round }
.named-shield { display: flex; align-items: center; gap: 0.85rem; padding-block: 0.25rem }
.named-shield strong { font-family: var(--font-heading); font-size: 1.1rem; overflow-wrap: anywhere }
.named-shield small { display: block; color: var(--muted-foreground); font-weight: normal }
.named-shield a { color: inherit; text-decoration: none }
.named-shield a:hover { text-decoration: underline }
.blazon { font-family: var(--font-heading); font-style: italic }
.portrait { --shield-width: 8.5rem; display: flex; align-items: center; gap: 1.25rem; margin: 0 }
.portrait .shield, .certificate .shield { filter: drop-shadow(0 3px 5px #0003) }
.portrait figcaption { display: grid; gap: 0.4rem; color: var(--foreground); font-size: 1rem; text-align: start }
.portrait strong { font-family: var(--font-heading); font-size: 1.25rem; line-height: 1.2 }
.portrait .blazon { color: var(--muted-foreground) }
@media (width < 36rem) {
  .portrait { --shield-width: 5.5rem }
}

/* An entry of the register, which is fit to print. */
.certificate {
  --shield-width: 14rem;
  display: grid;
  justify-items: center;
  gap: 0.6rem;
  width: 100%;
  max-width: 40rem;
  margin-inline: auto;
  padding: 3rem 2rem;
  outline: 3px double #b98a1d;
  outline-offset: -1rem;
  text-align: center;
  overflow-wrap: anywhere;
}
.certificate > * { margin: 0 }
.certificate .shield { margin-block: 1rem }
.certificate .blazon { font-size: 1.35rem }
.certificate .provenance { margin-top: 1rem; padding-top: 1rem; border-top: 1px solid var(--border) }
.eyebrow { color: var(--muted-foreground); font-size: 0.8rem; letter-spacing: 0.12em; text-transform: uppercase }

/* The register's history */
.amendments :is(.when, .source) { display: block; color: var(--muted-foreground); font-weight: normal }

/* A printed entry may leave the office. */
@media print {
  .entry-history { display: none }
}

/* Applications */
h1 { overflow-wrap: anywhere }
h1 .badge { font-family: var(--font-sans); font-size: 0.85rem; letter-spacing: 0; vertical-align: middle }
.kept { color: var(--primary-text); font-weight: 600 }
.prose { white-space: pre-line; overflow-wrap: anywhere }
td.wrap { overflow-wrap: anywhere }
.gallery { display: grid; grid-template-columns: repeat(auto-fill, minmax(15rem, 1fr)); gap: 1rem }
.gallery > a { --shield-width: 7rem; display: grid; align-content: start; justify-items: center; gap: 0.5rem; color: inherit; text-align: center; text-decoration: none; overflow-wrap: anywhere }
.gallery h2 { margin: 0.5rem 0 0; font-size: 1.2rem }
.gallery > a:hover { border-color: var(--primary-text) }
.granted { align-items: start; justify-items: start; border-color: transparent; background: var(--success-soft) }
.advice { border-color: transparent; background: var(--warning-soft) }
.note { padding: 0.6rem 0.85rem; border-radius: var(--radius); background: var(--secondary) }
.note p { margin: 0 }
.offered { --shield-width: 2rem; display: grid; gap: 0.5rem; padding: 0; list-style: none }
.offered li { display: flex; align-items: center; gap: 0.75rem; margin: 0 }
.history { --shield-width: 2rem; display: grid; gap: 1rem; margin: 0; padding: 0; list-style: none }
.history > li { display: flex; align-items: start; gap: 0.75rem; margin: 0 }
.history small { display: block; color: var(--muted-foreground) }

/* Signing in */
.sign-in { width: 100%; max-width: 24rem; margin-inline: auto }
.signed-out { visibility: hidden }
.sign-in-again { width: 26rem; border: 0; background: none; box-shadow: none }
.sign-in-again[open] { display: grid; gap: 1rem }
.sign-in-again > .row { order: -1 }
.sign-in-again::backdrop { background: var(--background) }
fieldset[name=code] { display: contents }
