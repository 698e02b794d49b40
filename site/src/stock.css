.stack { --gap: .6rem }

.stock {
  display: grid;
  grid-template-columns: minmax(0, 1fr) 4.5rem auto;
  gap: .5rem;
  align-items: center;
  overflow-wrap: anywhere;
}

input { width: 100%; text-align: center }

button[aria-pressed=true] {
  background: var(--destructive-fill);
  color: var(--destructive-foreground);
}
