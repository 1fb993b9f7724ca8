@import "stet/look";

@palette { color: #0d8a80; gray: cool }

/* Each view has its own sheet beside it. This one has what they share. */
:root {
  --font-size: 14px;
  --radius: 8px;
  --stored: light-dark(#0f9d90, #2cc9b8);
  --spare: light-dark(#a5ded7, #1c5f5a);
  --stranded: #f0a92e;
  --rebuilt: light-dark(#4f6df5, #8199ff);
  --lost: light-dark(#dc3545, #ff6470);
  --hatch: repeating-linear-gradient(135deg, var(--stranded) 0 2px, #f0a92e38 2px 5px);
}

/* A scroll bar that came and went would shift the power buttons sideways. */
html { scrollbar-gutter: stable }

body { background: var(--sidebar); font-variant-numeric: tabular-nums }
h2 { font-size: 1rem; margin: 0 }
p { margin: 0 }

.panel {
  display: flex;
  flex-direction: column;
  gap: 10px;
  min-width: 0;
  padding: 14px 16px;
  border: 1px solid var(--border);
  border-radius: 12px;
  background: var(--card);
}

.panel > header {
  display: flex;
  flex-wrap: wrap;
  align-items: center;
  justify-content: space-between;
  gap: 4px 12px;
  min-height: 28px;
}

.hint { color: var(--muted-foreground); font-size: 12.5px }

.legend { display: flex; flex-wrap: wrap; gap: 2px 14px; margin: 0; padding: 0; font-size: 12.5px }
.legend li { display: flex; align-items: center; gap: 5px; margin: 0 }
.swatch { width: 11px; height: 11px; border-radius: 3px }

.paint-stored { background: var(--stored) }
.paint-spare { background: var(--spare) }
.paint-stranded { background: var(--hatch) }
.paint-rebuilt { background: var(--rebuilt) }
.paint-short { background: linear-gradient(#f0a92e55 50%, var(--stranded) 50%) }
.paint-lost { background: radial-gradient(circle, var(--card) 24%, transparent 28%) var(--lost) }
.paint-unstored { box-shadow: inset 0 0 0 1px var(--input) }

.pair { display: grid; grid-auto-flow: column; grid-auto-columns: minmax(0, 1fr); gap: 10px }
.pair :is(input, select) { width: 100%; min-width: 0 }

.findings { display: flex; flex-direction: column; gap: 6px; overflow-wrap: anywhere }
.finding { display: grid; gap: 2px; padding: 8px 12px; border-radius: 8px }
.finding span { color: var(--foreground); font-size: 13px }
.finding a { white-space: nowrap }
.good { background: var(--success-soft); color: var(--success) }
.risky { background: var(--warning-soft); color: var(--warning) }
.bad { background: var(--destructive-soft); color: var(--destructive) }
