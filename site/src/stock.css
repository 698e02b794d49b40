.stack { --gap: .6rem }

.stock {
  display: grid;
  grid-template-columns: minmax(0, 1fr) 4.5rem auto;
  gap: .5rem;
  align-items: center;
  overflow-wrap: anywhere;
}

input { width: 100%; text-align: center }

button[aria-pressed=true] {
  background: var(--destructive-fill);
  color: var(--destructive-foreground);
}

/* A gray fill would pass for the badge of a dish that has already run out. */
.mark-sold-out { border: 1px solid; background: none; color: var(--primary-text) }
.mark-sold-out:enabled:hover { background: var(--selected) }

/* Its words take two lines on a phone, to leave room for the dish's name. */
@media (width < 30rem) {
  .mark-sold-out {
    width: 4.5rem;
    height: auto;
    padding: .3rem .5rem;
    white-space: normal;
    line-height: 1.15;
  }
}
