.steps { display: flex; gap: 0.75rem; margin: 0 0 1.75rem; padding: 0; list-style: none; color: var(--muted-foreground) }
.steps li { display: flex; align-items: center; gap: 0.5rem; white-space: nowrap }
.steps li:not(:last-child) { flex: 1 }
.steps li:not(:last-child)::after { content: ""; flex: 1; height: 2px; background: var(--border) }
.steps .done::after { background: var(--primary) !important }
.dot {
  display: grid; flex: none; place-items: center; width: 1.75rem; height: 1.75rem;
  border: 2px solid var(--border); border-radius: 50%; font-size: 0.8rem; font-weight: 600;
}
.done .dot { border-color: var(--primary); color: var(--primary-text) }
[aria-current] { color: var(--foreground); font-weight: 600 }
[aria-current] .dot { border-color: var(--primary); background: var(--primary); color: var(--primary-foreground) }

/* A phone has room to name only the present stage. */
@media (max-width: 36rem) {
  .steps li:not([aria-current]) { gap: 0; font-size: 0 }
  .steps li:not([aria-current])::after { margin-left: 0.75rem }
  .dot :global(svg) { width: 0.9rem; height: 0.9rem }
}
