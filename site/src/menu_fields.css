.columns { --column-width: 13rem; --gap: 1rem }

.dish-fields {
  display: grid;
  grid-template-columns: 2fr 3fr 6rem auto;
  gap: .5rem;
  align-items: start;
}

.dish-fields input { width: 100% }
textarea { min-height: 10rem }

@media (width < 40rem) {
  .dish-fields {
    grid-template-columns: 1fr 5rem auto;
    padding-bottom: 1rem;
    border-bottom: 1px solid var(--border);
  }

  .description { order: 1; grid-column: 1 / 3 }
}
