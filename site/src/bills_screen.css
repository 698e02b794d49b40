.own-tab { flex-wrap: wrap }
.own-tab > :first-child { flex-basis: 10rem }
.own-tab > :global(.tab-buttons) { flex: none }
.how { display: block }

/* On a phone each row is a card, where an address needs a line to itself. */
main :global(td:has(.collector)) { flex-basis: 100% }
