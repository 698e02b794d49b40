.picker {
  display: grid;
  grid-template-columns: minmax(0, 1fr);
  gap: 1.5rem;
  align-items: start;
  max-width: none;
}

.dishes {
  display: grid;
  grid-template-columns: repeat(auto-fill, minmax(min(16rem, 100%), 1fr));
  gap: .75rem;
}

aside { --gap: .75rem }
aside > :global(button) { width: 100%; justify-content: center }

.choice {
  display: grid;
  flex: 1;
  grid-template-columns: 1fr auto;
  gap: .35rem;
  align-items: center;
  min-width: 0;
  padding-block: .4rem;
}

.choice p { margin: 0 }
.choice small { display: block; font-weight: 600; color: var(--primary-text) }
.closed .choice { gap: 0; padding: 0 }
.note { grid-column: 1 / -1; overflow-wrap: anywhere }
.note :global(input) { width: 100% }

.next {
  padding: 1rem;
  border: 1px dashed var(--input);
  border-radius: var(--radius);
  text-align: center;
  color: var(--muted-foreground);
}

/* On a phone the picks come after the menu, so this follows the person down it. */
.reminder {
  position: sticky;
  bottom: 5rem;
  grid-area: 1 / 1;
  place-self: end center;
  box-shadow: 0 2px 12px #0004;
  background: var(--foreground);
  color: var(--background);
}

.dishes { grid-area: 1 / 1 }

@media (width < 52rem) {
  .picker:has(.reminder) .dishes { padding-bottom: 3.5rem }
  .closed .dishes { grid-row: 2 }
}

@media (width >= 52rem) {
  .picker:has(aside) { grid-template-columns: minmax(0, 1fr) 22rem }
  aside { position: sticky; top: 4.5rem }
  .reminder { display: none }
}
