.verdict {
  display: flex;
  flex-wrap: wrap;
  gap: 1rem 1.25rem;
  align-items: center;
  padding: 1.25rem 1.5rem;
  border-radius: calc(var(--radius) * 1.5);
  background: var(--warning-soft);
}

.verdict > :global(svg) {
  width: 3rem;
  height: 3rem;
  padding: .7rem;
  border-radius: 50%;
  background: var(--card);
  color: var(--primary-text);
}

.verdict > div { flex: 1 1 12rem; min-width: 0 }
.final { background: var(--success-soft) }
.final > :global(svg) { color: var(--success) }
.how, .repriced { color: var(--foreground) }
.nothing { background: var(--secondary) }
h2, .bill strong { margin: 0; font: 700 1.7rem / 1.25 var(--font-heading) }
p { margin: 0; color: var(--muted-foreground) }

@media (width >= 40rem) {
  .bill { text-align: end }
}
