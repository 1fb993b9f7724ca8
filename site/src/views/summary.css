.summary {
  display: grid;
  grid-template-columns: repeat(auto-fit, minmax(min(270px, 100%), 1fr));
  gap: 12px 28px;
}

.figures { display: flex; flex-direction: column; gap: 8px }

.headline {
  display: flex;
  flex-wrap: wrap;
  align-items: baseline;
  gap: 0 10px;
  color: var(--muted-foreground);
}

.headline strong {
  color: var(--foreground);
  font-size: 40px;
  font-weight: 700;
  line-height: 1.1;
  letter-spacing: -0.03em;
}

.breakdown {
  display: flex;
  gap: 2px;
  height: 14px;
  overflow: hidden;
  border-radius: 5px;
  background: var(--muted);
}

.breakdown span { flex-basis: 0; transition: flex-grow 0.3s }

.suggestion {
  align-self: start;
  height: auto;
  background: var(--warning-soft);
  color: var(--warning);
  white-space: normal;
  overflow-wrap: anywhere;
}
