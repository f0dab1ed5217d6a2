.votes { display: grid; gap: 0.4rem }
.votes > div { display: grid; grid-template-columns: minmax(0, 1fr) 17% 17%; align-items: center; gap: 1rem }
.votes small { color: var(--muted-foreground); white-space: nowrap }
.bar { display: flex; align-items: center; gap: 0.5rem }
.track { flex: 1; height: 0.6rem; overflow: hidden; border-radius: 3px; background: var(--muted) }
.track > span { display: block; height: 100%; background: var(--muted-foreground) }
.is-key .track > span { background: var(--right) }

/* On a phone, a choice has a line to itself, with its bars under it. */
@media (max-width: 36rem) {
  .votes { gap: 0.75rem }
  .votes > div { grid-template-columns: 1fr 1fr; gap: 0.15rem 1rem; padding-left: 2.2rem }
  .votes > div > :global(:first-child) { grid-column: 1 / -1; margin-left: -2.2rem }
}
