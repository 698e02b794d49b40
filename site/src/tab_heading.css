.balance { font-size: 1.15rem; font-weight: 600; color: var(--foreground) }
