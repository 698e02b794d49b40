.dish {
  display: grid;
  grid-template: auto 1fr auto / 1fr auto;
  gap: .25rem .75rem;
  align-items: start;
  width: 100%;
  padding: .9rem 1rem;
  border: 1px solid var(--border);
  border-radius: var(--radius);
  background: var(--card);
  text-align: start;
  white-space: normal;
  overflow-wrap: anywhere;
}

.dish:disabled { opacity: 1; color: inherit; cursor: default }
.dish:enabled:hover { border-color: var(--primary) }
.dish[aria-pressed=true] { border-color: var(--primary); box-shadow: 0 0 0 1px var(--primary) }
.sold-out strong { color: var(--muted-foreground); text-decoration: line-through }
.about { display: contents }
.price { font-variant-numeric: tabular-nums }
.description { grid-column: 1 / -1; font-size: .9rem; color: var(--muted-foreground) }
.tags { grid-column: 1 / -1; display: flex; flex-wrap: wrap; gap: .4rem; min-height: 1.5rem }
.rank { background: var(--primary); color: var(--primary-foreground) }
