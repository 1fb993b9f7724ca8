/* `--scrolled` and `--lift` are the slack that keeps a power button in place (steadying.stet). */
.page { display: flex; flex-direction: column; min-height: calc(100dvh + var(--scrolled)) }

header {
  display: flex;
  flex-wrap: wrap;
  align-items: center;
  gap: 4px 16px;
  padding: 8px 16px;
  border-bottom: 1px solid var(--border);
  background: var(--card);
}

h1 { display: flex; align-items: center; gap: 8px; margin: 0; font-size: 17px }
h1 :global(svg) { color: var(--stored) }
.tagline { color: var(--muted-foreground) }
.unreadable { display: flex; flex-wrap: wrap; align-items: center; gap: 6px 12px }

main {
  display: grid;
  grid-template: "middle" "right" "left" / minmax(0, 1fr);
  gap: 14px;
  align-items: start;
  padding: 14px;
}

main > div { display: flex; flex-direction: column; gap: 14px }
.left { grid-area: left }
.middle { grid-area: middle }
.right { grid-area: right }

@media (width < 1100px) {
  .tagline { display: none }
}

/* The inspector and the verdict float over the foot of a narrow page. */
@media (width < 1200px) {
  main.overlaid { padding-bottom: 240px }
}

@media (width >= 800px) {
  main { grid-template: "middle right" auto "middle left" 1fr / minmax(0, 1fr) 300px }
}

/* The sides stay in view, so that a switch far down the floor still shows what it does. */
@media (width >= 1200px) {
  main { flex: 1; grid-template: "left middle right" / 280px minmax(0, 1fr) 300px }
  .left, .right { position: sticky; top: 14px; max-height: calc(100dvh - 78px); overflow-y: auto }
  .left { max-height: calc(100dvh - 78px - var(--lift)) }
}

@media (prefers-reduced-motion: reduce) {
  .page :global(*) { transition: none !important }
}
