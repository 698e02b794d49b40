.call-sheet {
  display: grid;
  grid-template-columns: minmax(0, 1fr);
  gap: 1rem 1.5rem;
  align-items: start;
}

.total {
  display: flex;
  justify-content: space-between;
  max-width: none;
  padding-top: .8rem;
  border-top: 2px solid var(--foreground);
  font-size: 1.15rem;
  font-weight: 700;
}

form { gap: .5rem }
form :global(input[name=extra]) { width: 8rem }
form button { margin-top: .5rem }
.placed { border-color: transparent; background: var(--success-soft) }

@media (width >= 56rem) {
  .call-sheet { grid-template-columns: minmax(0, 1fr) 28rem }
}
