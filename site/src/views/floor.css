.sites { display: flex; flex-wrap: wrap; gap: 8px }
.inside { display: flex; flex-wrap: wrap; gap: 3px }
.plate { display: flex; align-items: center; gap: 4px }
.plate small { flex: none; color: var(--muted-foreground); font-size: 11px }

.name {
  display: block;
  flex: 1;
  text-align: start;
  cursor: pointer;
  width: 0;
  overflow: hidden;
  font-weight: 600;
  text-overflow: ellipsis;
  white-space: nowrap;
}

.hint { padding: 8px; text-align: center }

.is-site {
  flex: 1 1 auto;
  min-width: 150px;
  padding: 4px 6px 8px;
  border-radius: 10px;
  background: var(--secondary);
}

.is-site > .plate { padding: 0 4px 4px }
.is-site > .inside { gap: 6px; align-items: start }

/* A cabinet is dark in both themes. */
.is-rack {
  --stored: #2cc9b8;
  --rebuilt: #8199ff;
  --muted-foreground: #a3b0c2;
  flex: 1 1 auto;
  width: 136px;
  max-width: 230px;
  padding: 3px 4px 6px;
  border-radius: 8px;
  background: #131a24;
  box-shadow: 0 0 0 1px #ffffff14, 0 3px 6px #0003;
  color: #eef2f7;
  font-size: 13px;
}

.is-rack > .plate { padding: 0 3px 3px 5px }
.is-rack > .inside { flex-flow: column; gap: 4px }

.is-machine { padding: 0 3px 4px; border-radius: 5px; background: #2b3646; font-size: 11.5px }
.is-machine .name { font-weight: 500 }
.is-machine > .inside { display: grid; grid-template-columns: repeat(4, minmax(0, 1fr)) }

.off { box-shadow: 0 0 0 2px var(--lost) }
.off .name { color: var(--muted-foreground); text-decoration: line-through }
.selected { outline: 2px solid var(--stored) }

.sites { user-select: none }
.is-machine, .is-machine .name, .is-rack > .plate { cursor: grab }
.plate > :global(svg) { flex: none; margin-inline-end: -2px; color: var(--muted-foreground) }
/* This keeps tooltips away during a drag. */
.carrying { cursor: grabbing }
.carrying > * { pointer-events: none }
.held { opacity: 0.35 }
.receptive { outline: 2px dashed var(--stored); outline-offset: 1px }
.target { outline: 3px solid var(--stored); box-shadow: 0 0 18px var(--stored) }
h2 .hint { font-weight: 400; letter-spacing: 0 }
