.settled { display: inline-flex; gap: .5rem; align-items: center }
.settled button { color: var(--muted-foreground) }
