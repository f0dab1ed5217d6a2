.sheet-status { --gap: 0.6rem }
.sheet-status h2 { display: flex; align-items: center; gap: 0.5rem }
progress { width: 100% }

.options { display: grid; gap: 0.4rem }
.option {
  position: relative; display: flex; align-items: center; gap: 0.7rem; padding: 0.5rem 0.7rem;
  border: 1px solid var(--border); border-radius: var(--radius); font-weight: 400; cursor: pointer;
}
.unsure { border-style: dashed; color: var(--muted-foreground) }

/* The whole row is the radio button, and its letter shows whether it's picked. */
.option input { position: absolute; inset: 0; width: 100%; height: 100%; margin: 0; opacity: 0; cursor: inherit }
.option:has(:enabled):hover { border-color: var(--primary) }
.option:has(:focus-visible) { outline: 2px solid var(--ring); outline-offset: 2px }
.option:has(:disabled) { cursor: default; opacity: 1 }
.option:has(:disabled:not(:checked)) { color: var(--muted-foreground) }
.option:has(:checked) {
  border: 1px solid var(--primary); color: var(--foreground);
  background: color-mix(in srgb, var(--primary) 10%, transparent);
}
:checked + .letter { background: var(--primary); color: var(--primary-foreground) }
