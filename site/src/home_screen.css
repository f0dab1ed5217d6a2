.coming { display: flex; flex-wrap: wrap; align-items: center; gap: 1rem 1.5rem }
.due { border-color: var(--primary) }
.about { display: grid; flex: 1 1 13rem; gap: 0.45rem; min-width: 0 }
.about h3, .past a { font-family: var(--font-heading); font-weight: 700; overflow-wrap: anywhere }
.about h3 { font-size: 1.35rem; line-height: 1.2 }
.later { margin-top: 1.25rem }
.past a { font-size: 1.1rem }
h3 a, .past a { color: inherit; text-decoration: none }
h3 a:hover, .past a:hover { color: var(--primary-text); text-decoration: underline }
.mine { display: flex; align-items: center; gap: 0.4rem; color: var(--primary-text); font-weight: 500 }

/* The day, as a leaf of a calendar. */
.leaf {
  display: grid; flex: none; align-self: start; place-content: center; width: 4rem; height: 4rem;
  border-radius: var(--radius); background: color-mix(in srgb, var(--primary) 10%, transparent);
  color: var(--primary-text); font-size: 1.6rem; font-weight: 650; line-height: 1.1; text-align: center;
}
.leaf small { color: inherit; font-size: 0.7rem; letter-spacing: 0.08em; text-transform: uppercase }
@media (max-width: 36rem) {
  .leaf { display: none }
  .coming > .button { width: 100% }
}
