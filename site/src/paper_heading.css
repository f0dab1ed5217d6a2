.paper { align-items: start }
hgroup { flex: 1 1 28rem; min-width: 0 }
h1 { overflow-wrap: anywhere }
.citation { font-family: var(--font-heading); font-size: 1.1rem; font-style: italic; overflow-wrap: anywhere }
.facts { display: flex; flex-wrap: wrap; gap: 0.25rem 1.25rem; margin-top: 0.5rem }
.facts > * { display: inline-flex; align-items: center; gap: 0.4rem }
