.outline { flex: 0 1 auto; min-height: 130px; padding-inline: 8px }
.outline > header, .hint { padding-inline: 8px }
.tree { min-height: 0; max-height: 75dvh }

.line { display: flex; flex: 1; align-items: center; gap: 6px; min-width: 0 }
.line > :global(svg), .swatch { flex: none; color: var(--muted-foreground) }
.name { overflow: hidden; text-overflow: ellipsis; white-space: nowrap }
small { flex: none; margin-inline-start: auto; color: var(--muted-foreground) }
.off .name { color: var(--destructive); text-decoration: line-through }
