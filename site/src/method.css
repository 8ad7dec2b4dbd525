.method ul { max-width: 48rem; color: var(--muted-foreground) }
