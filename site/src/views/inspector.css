.inspector { flex: none; border-color: var(--ring) }
h2 { display: flex; align-items: center; gap: 6px }
.hint { flex: 1 }
.pair { align-items: start }
.parent { display: flex; align-items: center; gap: 10px; white-space: nowrap }
.parent select { flex: 1; min-width: 0 }
.buttons { display: flex; flex-wrap: wrap; gap: 4px }
.remove { margin-inline-start: auto; color: var(--destructive) }
