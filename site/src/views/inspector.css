.inspector { flex: none; border-color: var(--ring) }
h2 { display: flex; align-items: center; gap: 6px }
.hint { flex: 1 }
.pair { align-items: start }
.parent { display: flex; align-items: center; gap: 10px; white-space: nowrap }
.parent select { flex: 1; min-width: 0 }
.buttons { display: flex; flex-wrap: wrap; gap: 4px }
.remove { margin-inline-start: auto; color: var(--destructive) }

@media (width >= 1200px) {
  .close { display: none }
}

/* The outline is out of sight here, so a part that's picked on the floor is edited in place. */
@media (width < 1200px) {
  .inspector {
    position: fixed;
    z-index: 5;
    inset: auto 8px calc(8px + var(--lift)) auto;
    width: min(380px, 100vw - 16px);
    max-height: calc(100dvh - 16px);
    overflow-y: auto;
    box-shadow: 0 8px 32px #0006;
  }
}
