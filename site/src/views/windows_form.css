.windows { margin-block: 0.2rem; padding-top: 0.7rem; border-top: 1px solid var(--line); }
