#months :global(tr) { --row-background: var(--panel); }
#months :global(td) { white-space: nowrap; }
