.carried {
  position: fixed;
  z-index: 10;
  top: 0;
  left: 0;
  width: 250px;
  padding: 10px;
  border: 1px solid var(--border);
  border-radius: 12px;
  background: var(--popover);
  box-shadow: 0 12px 32px #0005;
  translate: min(var(--x) + 16px, 100vw - 100% - 8px) max(var(--y) - 100% - 16px, 8px);
  pointer-events: none;
}
