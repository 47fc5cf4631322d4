.windows { margin-block: 0.2rem; padding-top: 0.7rem; border-top: 1px solid var(--line); }

.name { display: flex; gap: 0.4rem; }
.name input { flex: 1; min-width: 0; }
