.part { display: flex; flex: 1; align-items: center; min-width: 0; padding-block: 0.5rem }
.part > div { display: grid; flex: 1; gap: 0.35rem; min-width: 0; overflow-wrap: anywhere }
