.balance { font-size: 1.15rem; font-weight: 600; color: var(--foreground) }
.entry { display: inline-block }
.entry::first-letter { text-transform: uppercase }
.struck { color: var(--muted-foreground); text-decoration: line-through }
.buttons { --gap: .5rem }
