section { scroll-margin: 14px }
section :global(:is(tr, th, td)) { background: var(--card) }
