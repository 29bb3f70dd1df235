.offers { --shield-width: 5.5rem; display: grid; grid-template-columns: repeat(auto-fill, minmax(11rem, 1fr)); gap: 1rem }
.offers > .card { display: flex; flex-direction: column; align-items: center; gap: 0.75rem; text-align: center; overflow-wrap: anywhere }
.offers > .card > a { display: grid; justify-items: center; gap: 0.5rem; color: inherit; text-decoration: none }
.offers > .card > a:hover { text-decoration: underline }
.send { margin-top: auto }
.taken-by :is(ul, li) { margin: 0; padding: 0; list-style: none }
.taken-by, .taken-by ul { display: grid; justify-items: center; gap: 0.4rem; line-height: 1.25 }
.taken-by small { color: var(--muted-foreground) }
