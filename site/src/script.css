.script { margin: 0; padding: 0; list-style: none }
li { margin: 0; padding-block: .8rem; border-top: 1px dashed var(--border) }
.line, label { display: flex; gap: .9rem; align-items: center }
.line > :global(button) { flex: none }
label { flex: 1; min-width: 0; cursor: pointer }
input { flex: none; width: 1.4rem; height: 1.4rem; margin: 0 }
strong { flex: 1; font-size: 1.35rem; line-height: 1.25 }
p { margin: .25rem 0 0 2.3rem }
.cost { flex: none; font-variant-numeric: tabular-nums; color: var(--muted-foreground) }
.variation { font-size: 1.1rem; color: var(--primary-text) }
.said strong, .said .variation { color: var(--muted-foreground); font-weight: 400 }
