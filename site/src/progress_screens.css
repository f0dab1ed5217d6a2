.timeline { display: grid; margin: 0; padding: 0; list-style: none }
.timeline li {
  display: grid; grid-template-columns: minmax(0, 1fr) auto; gap: 0.5rem 1rem;
  padding-block: 0.9rem; border-top: 1px solid var(--border);
}
.timeline li > div { display: grid }
.timeline a { color: inherit; font-weight: 600; text-decoration: none; overflow-wrap: anywhere }
.timeline a:hover { color: var(--primary-text); text-decoration: underline }
