.balance { font-size: 1.15rem; font-weight: 600; color: var(--foreground) }
.entry { display: inline-block }
.entry::first-letter { text-transform: uppercase }
.voided { color: var(--muted-foreground); text-decoration: line-through }
