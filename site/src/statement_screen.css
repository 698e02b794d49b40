.entry { display: inline-block }
.entry::first-letter { text-transform: uppercase }
.struck { color: var(--muted-foreground); text-decoration: line-through }
.buttons { --gap: .5rem }
