.advice {
  display: grid; gap: 0.6rem; padding: 1rem 1.25rem; border-radius: var(--radius); overflow-wrap: anywhere;
  background: color-mix(in srgb, #e0a030 13%, var(--background));
}
h3 { display: flex; align-items: center; gap: 0.5rem }
ol { display: grid; gap: 0.6rem; margin: 0; padding-left: 1.4rem }
