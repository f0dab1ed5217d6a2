.top { display: flex; align-items: center; justify-content: space-between; gap: 1rem }
.attendee { display: grid; grid-template-columns: minmax(0, 1fr) auto; align-items: center; gap: 0.4rem; overflow-wrap: anywhere }
.talks { display: flex; flex-wrap: wrap; grid-column: 1 / -1; gap: 0.4rem }

/* Each is tall enough for a thumb. */
.mark {
  display: flex; align-items: center; gap: 0.5rem; max-width: 100%; min-height: 2.75rem; padding: 0 0.75rem;
  border: 1px solid var(--border); border-radius: var(--radius); font-weight: 400; cursor: pointer;
}
.mark input { flex: none; margin: 0 }
.mark span { overflow: hidden; text-overflow: ellipsis; white-space: nowrap }
.mark:has(:checked) { border-color: var(--primary); background: color-mix(in srgb, var(--primary) 10%, transparent) }
