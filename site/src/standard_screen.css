form { max-width: none }
.levels { display: grid; grid-template-columns: repeat(auto-fit, minmax(11rem, 1fr)); gap: 1rem; margin: 0; padding: 0; border: 0 }
.levels label { display: flex; flex-direction: column; align-items: center; gap: 0.6rem; text-align: center }
.levels label:has(:checked) { border-color: var(--primary-text); box-shadow: 0 0 0 1px var(--primary-text) }
.levels strong { font-family: var(--font-heading); font-size: 1.3rem }
.pair { --shield-width: 4rem; display: flex; gap: 0.75rem }
