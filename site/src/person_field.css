label :global(input) { width: 100% }
