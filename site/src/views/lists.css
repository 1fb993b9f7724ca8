section { --background: var(--card); scroll-margin: 14px }
