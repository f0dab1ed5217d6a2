.answered { display: inline-flex; align-items: center; gap: 0.75rem; white-space: nowrap }
.answered progress { width: 7rem }
.finished strong { font-family: var(--font-heading); font-size: 2.25rem; line-height: 1 }
.given { justify-self: start; min-height: 2rem; font-size: 0.85rem }
